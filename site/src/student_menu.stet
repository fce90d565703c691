// The corrections that a teacher can make to one row of a class list.
import calls { Seen }
import icons { Icon }
import widgets/dialog
import widgets/menus
import ../../src/roster { Entry, Warning }
import ./rename_dialog { RenameDialog }
import ./wording { listed }

pub view StudentMenu(class_id: Text, student: Entry) {
  var is_renaming = false

  <menus.Menu class="icon small ghost" aria-label="Change {student.name}">
    view label() { <Icon name={icons.ellipsis}/> }
    <menus.MenuItem on.click={@is_renaming = true}>"Rename"</menus.MenuItem>
    <menus.MenuItem on.click={give_new_code(class_id, student)}>"Give a new code"</menus.MenuItem>
    <menus.MenuItem on.click={remove(class_id, student)}>"Remove from class"</menus.MenuItem>
  </menus.Menu>
  if @is_renaming {
    <RenameDialog
      id={student.id}
      name={student.name}
      on.save={await Server.roster.rename(class_id, student.id, value)}
      on.close={@is_renaming = false}
    />
  }
}

action give_new_code(class_id: Text, student: Entry) {
  overlap if running

  detail = if student.code is none {
    "The account that joined under this name will leave the class, and its choices will be erased."
  } else {
    "The old code will stop working."
  }

  if await dialog.confirm(
    "Give {student.name} a new code?",
    detail: detail,
    accept: "Replace code",
  ) {
    // allow(unchecked-edit): It's the value that the teacher was asked about.
    await Server.roster.give_new_code(class_id, Seen.of(student))
  }
}

// If the warning has changed by the time the teacher confirms, they're asked again with the new
// one.
action remove(class_id: Text, student: Entry) {
  overlap if running

  var warning = await Server.roster.removal_warning(class_id, student.id), is_again = false
  while await dialog.confirm(
    "Remove {student.name}?",
    detail: removal_detail(warning, is_again),
    accept: "Remove",
    is_destructive: true,
  ) {
    confirmed = copy warning.losses

    // allow(unchecked-edit): They're the values that the teacher was asked about.
    await Server.roster.remove(class_id, Seen.of(student), Seen.of(confirmed)) catch refusal {
      if refusal.code != "changed_elsewhere" { fail refusal }
      warning = await Server.roster.removal_warning(class_id, student.id)
      if warning.losses == confirmed { fail refusal }
      await sleep(500ms)  // Otherwise a double click could confirm the new warning unread.
      is_again = true
      continue
    }

    return
  }
}

fn removal_detail(warning: Warning, is_again: Bool) -> Text {
  var detail = ""
  if is_again {
    detail.add("Nobody was removed, since the list of who would lose a friend has changed.\n\n")
  }

  detail.add("They'll leave their teams, even published ones, and their choices will be erased.")
  if not warning.losses.is_empty() {
    detail.add("\n\nThese students will lose the last named friend in their published team:")
  }

  for loss in warning.losses {
    detail.add("\n• {loss.title}: {listed(loss.student_ids.map(id => copy warning.names[id]))}")
  }

  detail
}
