// A student on the board.
import icons { Icon }
import ../../src/teams { Board, Member }
import ./board_facts { friends_left_label, has_named, is_in_a_clash, standing }

// The friends that `current` has named stand out.
pub view StudentChip(board: Board, student: Member, current: Member?, on.pick) {
  live state = standing(board, student.id)
  live clashes = is_in_a_clash(board, student.id)

  <button
    class="plain student"
    class.stranded={@state is :stranded}
    class.wanted={has_named(board, current?.id else "", student.id)}
    class.clashing={@clashes}
    aria-pressed={current?.id == student.id}
    on.click={on.pick()}
  >
    <span class="name">{student.name}</span>
    if @clashes {
      <span role="img" aria-label="is with someone they're kept apart from" class="danger">
        <Icon name={icons.triangle_alert}/>
      </span>
    }
    match @state {
      :with_friend => <span role="img" aria-label="has a friend">
        <Icon name={icons.smile} class="success"/>
      </span>
      :stranded => <span role="img" aria-label="needs a friend" class="warning">
        <Icon name={icons.frown}/>
      </span>
      :named_nobody => <span role="img" aria-label="named nobody" class="muted">
        <Icon name={icons.minus}/>
      </span>
      :unanswered => <span
        role="img"
        aria-label={
          if board.friends_left.has(student.id) { friends_left_label } else { "hasn't answered" }
        }
        class="muted"
      >
        <Icon name={icons.minus}/>
      </span>
      :unplaced => {}
    }
  </button>
}
