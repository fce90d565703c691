// Changes that move several students at once, which the teacher can take back.
import calls { Seen }
import widgets/toasts
import ../../share/plan { Plan }
import ../../share/swaps { Swap }
import ../../src/teams { Board }
import ./pair_refusals

// A notice can outlast the board, on a screen that the class sees. So it has no place for a name.
pub type News = swapped | resized | emptied | placed(count: Int)

fn News.text(self) -> Text {
  match self {
    :swapped => "The swap is made."
    :resized => "The sizes are saved."
    :emptied => "The teams are empty again."
    :placed(count) => "Placed {count.with_noun("student", "students")}."
  }
}

pub action rearrange(board: Board, plan: Plan, news: News) {
  skip if running for news

  await save(board, plan, news) catch refusal { pair_refusals.tell(board.id, refusal) }
}

// For a form that waits for its change, which mustn't be one that could bring a pair together.
pub fn save(board: Board, plan: Plan, news: News) {
  // allow(unchecked-edit): The teacher watches the board change, and can undo this.
  await Server.teams.rearrange(board.id, Seen.of(board.plan), plan)
  offer_undo(board, plan, news)
}

pub action make_swap(board: Board, stranded: Text, swap: Swap) {
  skip if running for swap

  await Server.teams.make_swap(board.id, stranded, swap) catch refusal {
    return pair_refusals.tell(board.id, refusal)
  }

  offer_undo(board, swaps.swapped(board.plan, swap), :swapped)
}

// The server refuses an undo if the teams have changed again, so it can't lose later work.
action offer_undo(before: Board, after: Plan, news: News) {
  restart if running

  if await toasts.show_with_button(news.text(), "Undo") {
    // allow(unchecked-edit): It's the plan that the change made, and no refresh alters it.
    await Server.teams.rearrange(before.id, Seen.of(after), before.plan) catch refusal {
      pair_refusals.tell(before.id, refusal)
    }
  }
}
