// The students of a class, with their codes.
import fields
import icons { Icon }
import extra/data_table
import widgets/dialog
import ../../share/name_order
import ../../src/roster { Entry }
import ./layout { DialogButtons, Person }
import ./student_menu { StudentMenu }

data Row { entry: Entry, rank: Text, status: Text }

Row is fields.Fields

pub view ClassList(class_id: Text, students: List<Entry>) {
  var is_adding = false
  live joined = students.count(student => student.code is none)

  <section>
    <header>
      <hgroup>
        <h2>"Students"</h2>
        if not students.is_empty() { <p>"{@joined} of {students.size} joined"</p> }
      </hgroup>
      if @joined < students.size {
        <a class="button" href="/classes/{class_id}/codes">
          <Icon name={icons.printer}/>"Print codes"
        </a>
      }
      <button class.primary={students.is_empty()} on.click={@is_adding = true}>
        <Icon name={icons.user_plus}/>"Add students"
      </button>
    </header>
    if students.is_empty() {
      <p class="empty">
        "Add your class list. Each student gets a code of their own to join with."
      </p>
    } else {
      <StudentTable class_id={class_id} students={students}/>
    }
  </section>
  if @is_adding {
    <AddDialog class_id={class_id} on.close={@is_adding = false}/>
  }
}

view StudentTable(class_id: Text, students: List<Entry>) {
  live emails = Server.roster.emails(class_id)
  live rows = name_order.ranked(students).map(((rank, entry)) => Row {
    entry,
    rank,
    status: if entry.code is none { @emails?.get(entry.id) else "Joined" } else { "Not yet" },
  })

  live columns = [
    data_table.column("rank", "Name"),
    data_table.column("status", "Joined as"),
    data_table.column("entry.code", "Code", sortable: false),
    data_table.actions_column("Actions"),
  ]
  live table = data_table.table(@rows, row => row.entry.id, @columns, is_paged: false)

  <data_table.Table table={@table} label="Students">
    view cell(row, field) {
      match field {
        "rank" => <Person name={row.entry.name}/>
        "status" => <span class="status" class.success={row.entry.code is none}>{row.status}</span>
        "entry.code" => <span class="join-code">{row.entry.code else "–"}</span>
        else => <StudentMenu class_id={class_id} student={row.entry}/>
      }
    }
  </data_table.Table>
}

view AddDialog(class_id: Text, on.close) {
  <dialog.Dialog aria-label="New students" on.close={on.close()}>
    <form
      on.submit={
        await Server.roster.add(class_id, form)
        on.close()
      }
    >
      <h2>"New students"</h2>
      <div>
        <label>
          "Names, one on each line"
          <textarea name="names" class="tall" required autofocus></textarea>
        </label>
      </div>
      <p class="muted">"You can paste them from a spreadsheet. Classmates will see these names."</p>
      <DialogButtons accept="Add to class" on.cancel={on.close()}/>
    </form>
  </dialog.Dialog>
}
