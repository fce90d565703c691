// Opening the app's screens in a scene, reading them, and the steps that several tests take there.
import test_tabs { BrowserTab, css, role }
import server/scenarios { TestClient }
import ./classroom { Classroom }

// ## Opening a screen

pub fn open_class(room: Classroom) -> BrowserTab {
  room.teacher.open_tab("/classes/{room.class_id}")
}

pub fn open_board(room: Classroom) -> BrowserTab {
  room.teacher.open_tab("/projects/{room.project_id}")
}

pub fn open_choices(room: Classroom) -> BrowserTab {
  room.teacher.open_tab("/projects/{room.project_id}?show=choices")
}

pub fn open_project_as(room: Classroom, student: TestClient) -> BrowserTab {
  student.open_tab("/my/{room.project_id}")
}

// ## Reading one

// The first two teams on the screen, written as "Ann Ben | Cy".
pub fn shown_teams(tab: BrowserTab) -> Text {
  [1, 2].map(number => tab.texts(css(".team:nth-child({number}) .name")).join(" ")).join(" | ")
}

// Each student's answer, as the teacher's table has it.
pub fn answers_read(room: Classroom) -> List<Text> { open_choices(room).texts(css(".answer")) }

// How many times the screen has that name on it.
pub fn mentions(tab: BrowserTab, name: Str) -> Int { tab.screen().split_text(name).list().size - 1 }

// ## Working on the board

pub fn chip(name: Str) -> Text { css(".student", text: name) }

// `title` is as the board has it, such as "Swap Ann and Eve".
pub fn swap_as_suggested(tab: BrowserTab, title: Str) { tab.click(css(".swap b", text: title)) }

// `partner` is as the menu has it, such as "Dee, Team 2".
pub fn swap_by_hand(tab: BrowserTab, name: Str, partner: Str) {
  for step in [chip(name), "Swap with", role(:menuitem, partner)] { tab.click(step) }
}

// `button` is one of the dialog's, such as "Add a team".
pub fn change_sizes(tab: BrowserTab, button: Str) {
  for step in ["Team sizes", button, "Save sizes"] { tab.click(step) }
}

// Picks a name in a field that lists its matches.
pub fn pick(tab: BrowserTab, field: Str, name: Str) {
  tab.type(field, name)
  tab.click(role(:option, name))
}
