// Where the teacher sets how many teams there are, and how large each is.
import calls { Edit }
import editing { Draft }
import icons { Icon }
import widgets/dialog
import ../../share/plan { even_sizes, max_students, TeamSize }
import ../../src/teams { Board }
import ./board_facts { team_name }
import ./layout { DialogButtons }
import ./undoable

const usual_sizes: List<TeamSize> = [2, 3, 4, 5, 6]

pub view SizesDialog(board: Board, on.close) {
  var draft = Draft.of(board.plan.sizes)
  live sizes = @draft.value() else panic("the buttons give only valid sizes")
  live resized = board.plan.resized(@sizes)
  live displaced = board.plan.placed.size - @resized.placed.size
  live class_size = board.students.size

  fn save(change: Edit<List<TeamSize>>) {
    await undoable.resize(board, change.over(board.plan.sizes))
  }

  <dialog.Dialog aria-label="Set the team sizes" on.close={on.close()}>
    <form
      edits={edit @draft}
      key={board.id}
      on.submit={
        await save(form)
        on.close()
      }
    >
      <h2>"Set the team sizes"</h2>
      <div class="row">
        "Split evenly into teams of"
        <div class="segmented end">
          for size in usual_sizes {
            even = even_sizes(@class_size, size)
            <button
              type="button"
              aria-label="Teams of {size}"
              aria-pressed={@sizes == even and even.first() == size}
              on.click={@draft.set(even)}
            >
              "{size}"
            </button>
          }
        </div>
      </div>
      <div class="steppers" role="group" aria-label="Sizes" form-part={edit @draft}>
        for team, size in @sizes key team {
          <Stepper label={team_name(team)} size={size} on.change={@draft[team].set(value)}/>
        }
      </div>
      <div class="row">
        <button
          type="button"
          class="small"
          disabled={@sizes.size >= max_students}
          on.click={@draft.push(Draft.of(@sizes.last() else 4))}
        >
          "Add a team"
        </button>
        <button type="button" class="small" disabled={@sizes.size <= 1} on.click={_ = @draft.pop()}>
          "Remove the last"
        </button>
      </div>
      <p
        role="status"
        class="alert"
        class.warning={@resized.places() < @class_size or @displaced > 0}
      >
        "{@resized.places().with_noun("place", "places")} for {@class_size.with_noun("student", "students")}."
        if @displaced > 0 { " You'll have to place {@displaced} of them again." }
      </p>
      <DialogButtons accept="Save sizes" on.cancel={on.close()}/>
    </form>
  </dialog.Dialog>
}

view Stepper(label: Str, size: TeamSize, on.change: TeamSize) {
  <div class="row stepper">
    <span>{label}</span>
    <button
      type="button"
      class="icon small ghost end"
      aria-label="Make {label} smaller"
      disabled={size == 1}
      on.click={on.change(TeamSize.of(size - 1) else size)}
    >
      <Icon name={icons.minus}/>
    </button>
    <output aria-label="Size of {label}">"{size}"</output>
    <button
      type="button"
      class="icon small ghost"
      aria-label="Make {label} larger"
      on.click={on.change(TeamSize.of(size + 1) else size)}
    >
      <Icon name={icons.plus}/>
    </button>
  </div>
}
