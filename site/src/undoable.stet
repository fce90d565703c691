// Changes that move several students at once, which the teacher can take back. Each has its own
// function here, which saves it, says so, and offers an Undo if the server says that it would work.
import calls { Seen }
import router
import widgets/dialog
import widgets/toasts
import ../../share/apart
import ../../share/plan { Plan, TeamSize }
import ../../share/swaps { Swap }
import ../../src/teams { Board }
import ./pair_refusals

// ## Changes that could bring a pair together
// These are actions, so that a refusal which names a pair still gets to `pair_refusals` if the
// teacher has left the board.

pub action swap_as_suggested(board: Board, stranded: Text, swap: Swap) {
  skip if running for swap

  sent_in = @visit
  is_undoable = await Server.teams.make_swap(board.id, stranded, swap) catch refusal {
    return pair_refusals.tell(board.id, refusal)
  }

  announce(sent_in, board, swaps.swapped(board.plan, swap), :swapped, is_undoable)
}

pub action swap_by_hand(board: Board, swap: Swap) {
  skip if running

  await save_plan(board, swaps.swapped(board.plan, swap), :swapped) catch refusal {
    pair_refusals.tell(board.id, refusal)
  }
}

// `mixed` is the board's plan with `count` more students in it.
pub action place_the_rest(board: Board, mixed: Plan, count: Int) {
  skip if running for count

  await save_plan(board, mixed, :placed(count)) catch refusal {
    pair_refusals.tell(board.id, refusal)
  }
}

// ## Changes that put nobody in a team
// No refusal of these names a pair, so a form or a button awaits them, and shows it as usual.

pub fn resize(board: Board, sizes: List<TeamSize>) {
  await save_plan(board, board.plan.resized(sizes), :resized)
}

// Empties the teams at once if that can be undone, and otherwise asks first.
pub fn start_over(board: Board) {
  emptied = Plan { sizes: board.plan.sizes }
  if await empty_if_undoable(board, emptied) { return }

  detail = "This can't be undone, since some students who are kept apart share a team."
  if await dialog.confirm(
    "Start over?",
    detail: detail,
    accept: "Empty the teams",
    is_destructive: true,
  ) {
    await save_plan(board, emptied, :emptied)
  }
}

// Returns whether it did. The server may know of a pair that this screen hasn't heard of yet.
fn empty_if_undoable(board: Board, emptied: Plan) -> Bool {
  if not apart.clashes(board.plan, board.pairs).is_empty() { return false }

  await save_plan(board, emptied, :emptied, needs_undo: true) catch refusal {
    if refusal.code == apart.no_undo_code { return false }
    fail refusal
  }

  true
}

// ## Saving, and offering the Undo

// A notice can outlast the board, on a screen that the class sees. So it has no place for a name.
type News = swapped | resized | emptied | placed(count: Int)

fn News.text(self) -> Text {
  match self {
    :swapped => "The swap is made."
    :resized => "The sizes are saved."
    :emptied => "The teams are empty again."
    :placed(count) => "Placed {count.with_noun("student", "students")}."
  }
}

// `number` tells an offer from one just like it, which it replaces.
data Offer { number: Int, project_id: Text, before: Plan, after: Plan, news: News }

var offer: Offer? = none

// A change notes this before it's sent, since it may be saved only after the teacher has left.
var visit = 0

task end_visit {
  restart on router.segments()

  @visit += 1
  @offer = none
}

fn save_plan(board: Board, plan: Plan, news: News, needs_undo: Bool = false) {
  sent_in = @visit

  // allow(unchecked-edit): The teacher watches the board change, or was asked about it.
  is_undoable =
    await Server.teams.rearrange(board.id, Seen.of(board.plan), plan, needs_undo: needs_undo)
  announce(sent_in, board, plan, news, is_undoable)
}

fn announce(sent_in: Int, board: Board, after: Plan, news: News, is_undoable: Bool) {
  if sent_in != @visit { return }
  if not is_undoable {
    @offer = none
    return toasts.show(news.text())
  }

  number = (@offer?.number else 0) + 1
  @offer = Offer { number, project_id: board.id, before: board.plan, after, news }
}

// A project's screen draws this, so the toast goes when that screen does.
pub view UndoOffer(project_id: Text) {
  task show {
    restart on @offer

    if @offer is some(offer) and offer.project_id == project_id {
      if await toasts.show_with_button(offer.news.text(), "Undo") { undo(offer) }
      @offer = none
    }
  }
}

// The server refuses an undo if the teams have changed again, so it can't lose later work.
action undo(offered: Offer) {
  overlap if running

  Offer { project_id, before, after, .. } = offered

  // allow(unchecked-edit): It's the plan that the change made, and no refresh alters it.
  _ = await Server.teams.rearrange(project_id, Seen.of(after), before) catch refusal {
    return pair_refusals.tell(project_id, refusal)
  }
}
