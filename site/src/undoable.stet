// Changes that move several students at once, which the teacher can take back.
import calls { Seen }
import widgets/toasts
import ../../share/plan { Plan }
import ../../share/swaps { Swap }
import ../../src/teams { Board }

pub fn rearrange(board: Board, plan: Plan, news: Str) {
  // allow(unchecked-edit): The teacher watches the board change, and can undo this.
  await Server.teams.rearrange(board.id, Seen.of(board.plan), plan)
  offer_undo(board, plan, news)
}

pub fn make_swap(board: Board, stranded: Str, swap: Swap, news: Str) {
  await Server.teams.make_swap(board.id, stranded, swap)
  offer_undo(board, swaps.swapped(board.plan, swap), news)
}

// The server refuses an undo if the teams have changed again, so it can't lose later work.
action offer_undo(before: Board, after: Plan, news: Text) {
  restart if running

  if await toasts.show_with_button(news, "Undo") {
    // allow(unchecked-edit): It's the plan that the change made, and no refresh alters it.
    await Server.teams.rearrange(before.id, Seen.of(after), before.plan)
  }
}
