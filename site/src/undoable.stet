// Changes that move several students at once, which the teacher can take back.
import calls { Seen }
import router
import widgets/toasts
import ../../share/plan { Plan }
import ../../share/swaps { Swap }
import ../../src/teams { Board }
import ./pair_refusals

// A notice can outlast the board, on a screen that the class sees. So it has no place for a name.
pub type News = swapped | resized | emptied | placed(count: Int)

fn News.text(self) -> Text {
  match self {
    :swapped => "The swap is made."
    :resized => "The sizes are saved."
    :emptied => "The teams are empty again."
    :placed(count) => "Placed {count.with_noun("student", "students")}."
  }
}

// `number` tells an offer from one just like it, which it replaces.
data Offer { number: Int, project_id: Text, before: Plan, after: Plan, news: News }

var offer: Offer? = none

// A change notes this before it's sent, since it may be saved only after the teacher has left.
var visit = 0

task end_visit {
  restart on router.segments()

  @visit += 1
  @offer = none
}

pub action rearrange(board: Board, plan: Plan, news: News) {
  skip if running for news

  await save(board, plan, news) catch refusal { pair_refusals.tell(board.id, refusal) }
}

// For a form that waits for its change, which mustn't be one that could bring a pair together.
pub fn save(board: Board, plan: Plan, news: News, needs_undo: Bool = false) {
  sent_in = @visit

  // allow(unchecked-edit): The teacher watches the board change, or was asked about it.
  is_undoable =
    await Server.teams.rearrange(board.id, Seen.of(board.plan), plan, needs_undo: needs_undo)
  announce(sent_in, board, plan, news, is_undoable)
}

pub action make_swap(board: Board, stranded: Text, swap: Swap) {
  skip if running for swap

  sent_in = @visit
  is_undoable = await Server.teams.make_swap(board.id, stranded, swap) catch refusal {
    return pair_refusals.tell(board.id, refusal)
  }

  announce(sent_in, board, swaps.swapped(board.plan, swap), :swapped, is_undoable)
}

fn announce(sent_in: Int, board: Board, after: Plan, news: News, is_undoable: Bool) {
  if sent_in != @visit { return }
  if not is_undoable {
    @offer = none
    return toasts.show(news.text())
  }

  number = (@offer?.number else 0) + 1
  @offer = Offer { number, project_id: board.id, before: board.plan, after, news }
}

// A project's screen draws this, so the toast goes when that screen does.
pub view UndoOffer(project_id: Text) {
  task show {
    restart on @offer

    if @offer is some(offer) and offer.project_id == project_id {
      if await toasts.show_with_button(offer.news.text(), "Undo") { undo(offer) }
      @offer = none
    }
  }
}

// The server refuses an undo if the teams have changed again, so it can't lose later work.
action undo(offered: Offer) {
  overlap if running

  Offer { project_id, before, after, .. } = offered

  // allow(unchecked-edit): It's the plan that the change made, and no refresh alters it.
  _ = await Server.teams.rearrange(project_id, Seen.of(after), before) catch refusal {
    return pair_refusals.tell(project_id, refusal)
  }
}
