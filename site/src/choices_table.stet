// Everyone's answers, for the teacher.
import calls
import editing { Draft }
import fields
import icons { Icon }
import text_search
import extra/data_table
import widgets/combobox { Option }
import widgets/dialog
import ../../share/friends { Friends, max_friends }
import ../../share/name_order
import ../../src/choices
import ../../src/teams { Board, Member }
import ./board_facts { answer_of, find, friends_left_label, friends_of, names }
import ./layout { DialogButtons, Person }
import ./leavers { DropLeavers }

data Row { student: Member, rank: Text, answer: Text, times_named: Int }

Row is fields.Fields

fn answer_text(board: Board, student: Str) -> Text {
  match answer_of(board, student) {
    :named([]) => "Happy with anyone"
    :named(_) => names(friends_of(board, student))
    :friends_left => friends_left_label
    else => "No answer yet"
  }
}

fn row_for(board: Board, rank: Str, student: Member) -> Row {
  Row {
    student,
    rank,
    answer: answer_text(board, student.id),
    times_named: board.choices.count((_, named) => named.has(student.id)),
  }
}

pub view ChoicesTable(board: Board) {
  var answering_for: Member? = none
  live rows =
    name_order.ranked(board.students).map(((rank, student)) => row_for(board, rank, student))
  live columns = [
    data_table.column("rank", "Student"),
    data_table.column("answer", "Would like to work with", cell_class: "wrap"),
    data_table.column("times_named", "Times named"),
    data_table.actions_column("Actions"),
  ]
  live table = data_table.table(@rows, row => row.student.id, @columns, is_paged: false)

  <p class="muted">
    "Only you can see this. If a student hasn't joined, you can write down their choices for them."
  </p>
  <data_table.Table table={@table} label="Answers">
    view cell(row, field) {
      match field {
        "rank" => <Person name={row.student.name}/>
        "answer" => <span
          class="answer"
          class.muted={answer_of(board, row.student.id) is not :named(_)}
        >
          {row.answer}
        </span>
        "times_named" => <span class="times-named">"{row.times_named}"</span>
        else => if board.stage is :choosing and not row.student.has_joined {
          <button
            class="icon small ghost"
            aria-label="Answer for {row.student.name}"
            on.click={@answering_for = row.student}
          >
            <Icon name={icons.pencil}/>
          </button>
        }
      }
    }
  </data_table.Table>
  if @answering_for is some(student) {
    <AnswerDialog
      key={student.id}
      board={board}
      student={student}
      on.close={@answering_for = none}
    />
  }
}

fn option_for(student: Member) -> Option { Option { value: student.id, label: student.name } }

view AnswerDialog(board: Board, student: Member, on.close) {
  var draft = Draft.of(answer_of(board, student.id).ticked())
  var search = ""
  live chosen = @draft.filter_map(part => find(board, part.text())).map(option_for)
  live is_full = @chosen.size >= max_friends
  live matches = board.students.filter(other => {
    not @is_full and other.id != student.id and text_search.contains(other.name, @search)
  })

  <DropLeavers draft={edit @draft} class_ids={board.students.map(it => copy it.id)}/>
  <dialog.Dialog aria-label="{student.name}'s choices" on.close={on.close()}>
    <form
      edits={edit @draft}
      key={student.id}
      data-never-store=""
      on.submit={
        // The draft has only those who are picked, so saving it would drop a name that's typed.
        if not @search.is_blank() {
          fail calls.invalid("Choose a classmate from the list, or clear what you've typed.")
        }

        await Server.choices.save_for(board.id, student.id, form)
        await on.close()
      }
    >
      <h2>"{student.name}'s choices"</h2>
      if answer_of(board, student.id) is :friends_left {
        <p class="muted">"{friends_left_label}."</p>
      }
      <label for="friends">"Up to three classmates"</label>
      <div role="group" aria-label="Choices" form-part={edit @draft}>
        <combobox.MultiSelect
          id="friends"
          chosen={@chosen}
          options={@matches.map(option_for)}
          no_options={if @is_full { "That's three. Remove one to pick another." } else { none }}
          on.search={@search = value}
          on.change={@draft.set(Friends(value.map(option => copy option.value)))}
        />
      </div>
      <DialogButtons accept="Save choices" on.cancel={on.close()}/>
    </form>
  </dialog.Dialog>
}
