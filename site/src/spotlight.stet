// The student who is being placed, and where each of their friends is.
import icons { Icon }
import widgets/menus
import ../../share/swaps { Swap }
import ../../src/teams { Board, Member }
import ./board_facts {
  answer_of, friends_left_label, friends_of, members, rivals_of, ruled_out, team_name,
}
import ./layout { Face }
import ./undoable
import ./wording { listed }

pub view Spotlight(board: Board, student: Member?, on.take_out: Text, on.done) {
  <div class="row spotlight">
    if student is some(current) {
      <Face name={current.name}/>
      <div class="about" aria-live="polite">
        <h2>{current.name}</h2>
        <Wishes board={board} student={current}/>
        <Rivals board={board} student={current}/>
      </div>
      if board.plan.placed.has(current.id) {
        <SwapMenu board={board} student={current}/>
        <button class="small" on.click={on.take_out(current.id)}>"Take out"</button>
        <button class="small ghost" on.click={on.done()}>"Done"</button>
      }
    } else {
      <Icon name={icons.mouse_pointer_click}/>
      <p class="about">"Everyone has a team. Pick a student to see their choices or move them."</p>
    }
  </div>
}

// The teacher may have reasons that the app doesn't know, so this offers any swap, safe or not.
view SwapMenu(board: Board, student: Member) {
  fn swap_with(partner: Member) {
    undoable.swap_by_hand(board, Swap { mover: student.id, partner: partner.id })
  }

  <menus.Menu class="small">
    view label() { "Swap with" <Icon name={icons.chevron_down}/> }
    for team, _ in board.plan.sizes if board.plan.team_of(student.id) != team key team {
      for partner in members(board, team) {
        <menus.MenuItem on.click={swap_with(partner)}>
          "{partner.name}, {team_name(team)}"
        </menus.MenuItem>
      }
    }
  </menus.Menu>
}

pub view Wishes(board: Board, student: Member) {
  <p class="wishes">
    match answer_of(board, student.id) {
      :named([]) => "Named nobody"
      :named(_) => "Named"
      :friends_left => "{friends_left_label}"
      else => "Hasn't answered"
    }
    for friend in friends_of(board, student.id) {
      <span class="badge" class.primary={board.plan.placed.has(friend.id)}>
        {whereabouts(board, friend)}
      </span>
    }
  </p>
}

view Rivals(board: Board, student: Member) {
  live rivals = rivals_of(board, student.id)
  live teams = ruled_out(board, student.id)

  if not @rivals.is_empty() {
    <p class="rivals">
      "Kept apart from"
      for rival in @rivals {
        <span class="badge danger">{whereabouts(board, rival)}</span>
      }
      if not @teams.is_empty() {
        <span>"That rules out {listed(@teams.map(team_name))}."</span>
      }
    </p>
  }
}

fn whereabouts(board: Board, student: Member) -> Text {
  "{student.name} · {board.plan.team_of(student.id).map(team_name) else "not placed"}"
}
