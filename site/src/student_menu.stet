// The corrections that a teacher can make to one row of a class list.
import calls { Seen }
import icons { Icon }
import widgets/dialog
import widgets/menus
import ../../src/roster { Entry, Loss }
import ./rename_dialog { RenameDialog }

pub view StudentMenu(class_id: Text, student: Entry) {
  var is_renaming = false

  <menus.Menu class="icon small ghost" aria-label="Change {student.name}">
    view label() { <Icon name={icons.ellipsis}/> }
    <menus.MenuItem on.click={@is_renaming = true}>"Rename"</menus.MenuItem>
    <menus.MenuItem on.click={give_new_code(class_id, student)}>"Give a new code"</menus.MenuItem>
    <menus.MenuItem on.click={remove(class_id, student)}>"Remove from class"</menus.MenuItem>
  </menus.Menu>
  if @is_renaming {
    <RenameDialog
      id={student.id}
      name={student.name}
      on.save={await Server.roster.rename(class_id, student.id, value)}
      on.close={@is_renaming = false}
    />
  }
}

action give_new_code(class_id: Text, student: Entry) {
  overlap if running

  detail = if student.code is none {
    "The account that joined under this name will leave the class, and its choices will be erased."
  } else {
    "The old code will stop working."
  }

  if await dialog.confirm(
    "Give {student.name} a new code?",
    detail: detail,
    accept: "Replace code",
  ) {
    // allow(unchecked-edit): It's the value that the teacher was asked about.
    await Server.roster.give_new_code(class_id, Seen.of(student))
  }
}

action remove(class_id: Text, student: Entry) {
  overlap if running

  detail = "They'll leave their teams, even published ones, and their choices will be erased."
  if await dialog.confirm(
    "Remove {student.name}?",
    detail: detail,
    accept: "Remove",
    is_destructive: true,
  ) {
    // allow(unchecked-edit): It's the value that the teacher was asked about.
    await Server.roster.remove(class_id, Seen.of(student), Seen.of(List<Loss>()))
  }
}
