// The students who have none of their choices beside them, each with the swaps that would help.
import icons { Icon }
import ../../share/name_order
import ../../share/swaps { Swap }
import ../../src/teams { Board, Member }
import ./board_facts { friends_of, names, rivals_of, team_name, who_is }
import ./layout { Face }
import ./spotlight { Wishes }
import ./undoable

const shown_at_first = 2

// `positions` are those of the two on the class list, which is in order of name.
data Suggestion {
  swap: Swap,
  positions: List<Int>,
  title: Text,
  effect: Text,
  also_helped: List<Member>,
}

pub view StrandedList(board: Board) {
  live stranded = who_is(board, :stranded)

  <aside class="stack suggestions" aria-label="Needs a friend">
    <h2>"Needs a friend"</h2>
    if not @stranded.is_empty() {
      <p class="muted promise">"Each swap keeps the sizes, and strands nobody."</p>
    } else if who_is(board, :with_friend).is_empty() {
      <p class="muted">"Anyone who's placed without one of their choices will be listed here."</p>
    } else {
      <div class="all-well">
        <Icon name={icons.smile} class="success"/>
        <p>"Everyone who's placed and named someone has a friend."</p>
      </div>
    }
    for student in @stranded { <StrandedCard board={board} student={student}/> }
  </aside>
}

view StrandedCard(board: Board, student: Member) {
  live found = suggestions_for(board, student)
  var shows_all = false

  <article class="case">
    <div class="row">
      <Face name={student.name}/>
      <h3>{student.name}</h3>
      <small class="end">{board.plan.team_of(student.id).map(team_name) else ""}</small>
    </div>
    <Wishes board={board} student={student}/>
    if @found.is_empty() { <p class="no-swap">{why_no_swap(board, student)}</p> }
    for i, suggestion in @found if @shows_all or i < shown_at_first key suggestion.swap {
      <SwapButton board={board} student={student} suggestion={suggestion}/>
    }
    if @found.size > shown_at_first {
      <button class="small ghost" on.click={@shows_all = not @shows_all}>
        if @shows_all { "Show fewer" } else { "Show all {@found.size} swaps" }
      </button>
    }
  </article>
}

view SwapButton(board: Board, student: Member, suggestion: Suggestion) {
  <button
    class="plain swap"
    on.click={undoable.swap_as_suggested(board, student.id, suggestion.swap)}
  >
    <Icon name={icons.arrow_left_right}/>
    <span>
      <b>{suggestion.title}</b>
      <small>{suggestion.effect}</small>
      if not suggestion.also_helped.is_empty() {
        <small class="success">"Also helps {names(suggestion.also_helped)}"</small>
      }
    </span>
  </button>
}

// Those that help the most students come first.
fn suggestions_for(board: Board, student: Member) -> List<Suggestion> {
  swaps.suggested(board.plan, board.choices, board.pairs, student.id)
    .map(swap => describe(board, student, swap))
    .sorted_by(suggestion => (-suggestion.also_helped.size, suggestion.positions))
}

fn describe(board: Board, student: Member, swap: Swap) -> Suggestion {
  after = swaps.swapped(board.plan, swap)
  team = after.team_of(student.id) else panic("a stranded student has a team")
  friends = friends_of(board, student.id).filter(friend => after.team_of(friend.id) == team)
  helped = swaps.helped_by(board.plan, board.choices, swap)
  effect = if swap.mover == student.id {
    "{student.name} joins {names(friends)}"
  } else {
    "{names(friends)} joins {student.name}"
  }

  positions = name_order.positions([swap.mover, swap.partner], board.students, it => it.id)
  Suggestion {
    swap,
    positions,
    title: "Swap {names(positions.map(at => copy board.students[at]))}",
    effect,
    also_helped: board.students.filter(other => other.id != student.id and helped.has(other.id)),
  }
}

fn why_no_swap(board: Board, student: Member) -> Str {
  (friends, rivals) = (friends_of(board, student.id), rivals_of(board, student.id))
  if friends.all(friend => rivals.has(friend)) {
    "They're kept apart from everyone they named."
  } else if not swaps.fixes(board.plan, board.choices, student.id).is_empty() {
    "Some swaps would work, but each would put together a pair that you keep apart."
  } else if friends.any(friend => board.plan.placed.has(friend.id)) {
    "No single swap would help without stranding someone else."
  } else {
    "None of them has been placed yet."
  }
}
