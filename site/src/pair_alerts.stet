// What the pairs mean for an unpublished board.
import ../../share/apart
import ../../share/mixing
import ../../src/teams { Board }
import ./board_facts { names, team_name }

pub view ClashList(board: Board) {
  live clashes = apart.clashes(board.plan, board.pairs)

  if not @clashes.is_empty() {
    <div class="alert danger clashes">
      <div>
        <p>"These students are kept apart, but share a team. Part them before you publish."</p>
        <ul>
          for pair in @clashes key pair {
            both = board.students.filter(student => pair.has(student.id))
            <li>"{names(both)}, in {team_name(board.plan.placed[pair.first])}"</li>
          }
        </ul>
      </div>
    </div>
  }
}

// Those whom "Place the rest" leaves out. It's read from the board, so it's never out of date.
pub view ShutOutList(board: Board) {
  live shut_out = board.students.filter(it => mixing.is_shut_out(board.plan, board.pairs, it.id))

  if not @shut_out.is_empty() {
    <p role="status" class="alert warning shut-out">
      "Left out: {names(@shut_out)}. Every team with room has someone they're kept apart from."
    </p>
  }
}
