// A student on the board.
import icons { Icon }
import ../../src/teams { Board, Member }
import ./board_facts { friends_left_label, has_named, is_in_a_clash, situation }

// The friends that `current` has named stand out.
pub view StudentChip(board: Board, student: Member, current: Member?, on.pick) {
  live state = situation(board, student.id)
  live clashes = is_in_a_clash(board, student.id)

  <button
    class="plain student"
    class.stranded={@state is :stranded}
    class.wanted={has_named(board, current?.id else "", student.id)}
    class.clashing={@clashes}
    aria-pressed={current?.id == student.id}
    on.click={on.pick()}
  >
    <span class="name">{student.name}</span>
    if @clashes {
      <span role="img" aria-label="is with someone they're kept apart from" class="danger">
        <Icon name={icons.triangle_alert}/>
      </span>
    }
    match @state {
      :with_friend => <span role="img" aria-label="has a friend">
        <Icon name={icons.smile} class="success"/>
      </span>
      :stranded => <span role="img" aria-label="needs a friend" class="warning">
        <Icon name={icons.frown}/>
      </span>
      :named_nobody => <Dash label="named nobody"/>
      :friends_left => <Dash label={friends_left_label}/>
      :unanswered => <Dash label="hasn't answered"/>
      :unplaced => {}
    }
  </button>
}

// Takes the place of a face, for a student who has no friend to be with.
view Dash(label: Str) {
  <span role="img" aria-label={label} class="muted"><Icon name={icons.minus}/></span>
}
