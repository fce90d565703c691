// Each form that edits a saved value, when that value is changed on another screen meanwhile.
import test_tabs { BrowserTab }
import server/scenarios { wait }
import ./account
import ./classroom { Classroom }
import ./main { play }
import ./screens { open_board, open_class, open_project_as, pick }
import ./state { Name }
import ./teams

with scenarios

table Form       | save_button: Str {
  own_name       | "Save name"
  class_name     | "Save"
  project_name   | "Save"
  student_name   | "Save"
  own_answer     | "Save my choices"
  written_answer | "Save choices"
  sizes          | "Save sizes"
}

// Opens the form and makes an edit, which is different on the two screens.
fn Form.begin(self, room: Classroom, ann: scenarios.TestClient, is_first: Bool) -> BrowserTab {
  (name, friend, team) = if is_first { ("First", "Cy", 1) } else { ("Second", "Dee", 2) }
  tab = match self {
    :own_name => room.teacher.open_tab("/account")
    :class_name | :student_name => open_class(room)
    :project_name | :written_answer | :sizes => open_board(room)
    :own_answer => open_project_as(room, ann)
  }

  match self {
    :own_name => tab.type("Your name", name)
    :class_name => rename(tab, "8B", name)
    :project_name => rename(tab, "Volcanoes", name)
    :student_name => rename(tab, "Ben", name)
    :own_answer => tab.click(friend)
    :written_answer => {
      for step in ["Choices (0 of 6 answered)", "Answer for Ben"] { tab.click(step) }
      pick(tab, "Up to three classmates", friend)
    }
    :sizes => {
      tab.click("Team sizes")
      tab.click("Make Team {team} larger")
    }
  }

  tab
}

fn rename(tab: BrowserTab, from: Str, to: Str) {
  tab.click("Change {from}")
  tab.click("Rename")
  tab.type("New name", to)
}

// All that these forms can change.
fn saved(room: Classroom) -> (teams.Board, Name) {
  (room.board(), room.teacher.send(Server.account.my_name()))
}

test "a form asks before it replaces a change from another screen, and then saves" with test_tabs {
  form = Form.all[each(0..Form.all.size)]
  play(() => {
    room = Classroom()
    ann = room.student("Ann")
    original = saved(room)
    (first, second) = (form.begin(room, ann, true), form.begin(room, ann, false))
    second.click(form.save_button)
    theirs = saved(room)
    expect theirs != original

    wait(3s)
    first.click(form.save_button)
    expect saved(room) == theirs

    first.click("Keep mine")
    first.click(form.save_button)
    expect saved(room) != theirs and saved(room) != original
  })
}
