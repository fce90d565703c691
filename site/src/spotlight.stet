// The student who is being placed, and where each of their friends is.
import icons { Icon }
import ../../src/teams { Board, Member }
import ./board_facts { friends_of, team_name }
import ./layout { Face }

pub view Spotlight(board: Board, student: Member?, on.take_out: Text, on.done) {
  <div class="row spotlight">
    if student is some(current) {
      <Face name={current.name}/>
      <div class="about" aria-live="polite">
        <h2>{current.name}</h2>
        <Wishes board={board} student={current}/>
      </div>
      if board.plan.placed.has(current.id) {
        <button class="small" on.click={on.take_out(current.id)}>"Take out"</button>
        <button class="small ghost" on.click={on.done()}>"Done"</button>
      }
    } else {
      <Icon name={icons.mouse_pointer_click}/>
      <p class="about">"Everyone has a team. Pick a student to see their choices or move them."</p>
    }
  </div>
}

pub view Wishes(board: Board, student: Member) {
  live friends = friends_of(board, student.id)

  <p class="wishes">
    if not board.choices.has(student.id) {
      "Hasn't answered"
    } else if @friends.is_empty() {
      "Named nobody"
    } else {
      "Named"
    }
    for friend in @friends {
      team = board.plan.team_of(friend.id)
      <span class="badge" class.primary={team is not none}>
        "{friend.name} · {team.map(team_name) else "not placed"}"
      </span>
    }
  </p>
}
