// The teacher's table of choices, and the form on which they write down a student's.
import random
import test_tabs { BrowserTab, css, role }
import server/scenarios { wait }
import ./classroom { Classroom }
import ./main { play }
import ./screens { answers_read, open_board, open_choices, pick }

with scenarios

const field = "Up to three classmates"
const advice = "Choose a classmate from the list, or clear what you've typed."

fn open_form(room: Classroom, name: Str) -> BrowserTab {
  tab = open_choices(room)
  tab.click("Answer for {name}")
  tab
}

test "the teacher reads the answers, and writes one down for a student who hasn't joined"
    with test_tabs {
  play(() => {
    room = Classroom("Ann\nBen\nCy\nDee")
    _ = room.student("Ann").send(room.naming("Dee Ben"))
    room.write_down("Ben:")
    tab = open_board(room)
    tab.click("Choices (2 of 4 answered)")
    expect not tab.is_visible("Answer for Ann")
    tab.click("Answer for Cy")
    tab.type(field, "d")
    tab.click(role(:option, "Dee"))
    tab.click("Save choices")
    expect tab.texts(css(".answer")) == ["Ben and Dee", "Happy with anyone", "Dee", "No answer yet"]
    expect tab.texts(css(".times-named")) == ["0", "1", "0", "2"]
  })
}

test "the table sorts by times named, with ties in order of name" with test_tabs {
  play(() => {
    room = Classroom()
    room.arrange("Ann Ben Cy | Dee Eve Flo")
    room.write_down("Ann: Dee Eve, Flo: Cy, Ben:")
    tab = open_choices(room)
    for rows in ["Ann Ben Flo Cy Dee Eve", "Cy Dee Eve Ann Ben Flo"] {
      tab.click(css("th button", text: "Times named"))
      expect tab.texts(css("td .name")).join(" ") == rows
    }
  })
}

test "a name that's typed and not picked stops the form, until it's picked" with test_tabs {
  (typed, presses_enter) = each(("Dee", false), ("Dea", true), ("Dee, Eve", true))
  play(() => {
    room = Classroom()
    room.arrange("Ann Ben Cy | Dee Eve Flo")
    tab = open_form(room, "Ann")
    tab.type(field, typed)
    if presses_enter { tab.press("enter") } else { tab.click("Save choices") }
    expect answers_read(room)[0] == "No answer yet"
    expect tab.has_text(css("dialog"), advice) and tab.value(field) == typed

    tab.type(field, "De")
    for step in [role(:option, "Dee"), "Save choices"] { tab.click(step) }
    expect tab.texts(css(".answer"))[0] == "Dee"
    tab.click("Teams")
    expect tab.texts(css(".student.stranded .name")) == ["Ann"]
  })
}

test "a stopped form keeps what's picked, and saves once the text is cleared" with test_tabs {
  play(() => {
    room = Classroom()
    tab = open_form(room, "Ann")
    tab.type(field, "Eve")
    tab.press("enter")
    tab.type(field, "Flo")
    tab.click("Save choices")
    expect room.board().choices.is_empty() and tab.is_visible("Remove: Eve")

    tab.type(field, "")
    for step in ["Save choices", "Answer for Ben", "Save choices"] { tab.click(step) }
    expect tab.texts(css(".answer"))[..2] == ["Eve", "Happy with anyone"]
  })
}

test "a fourth name can't be picked, and stops the form too" with test_tabs {
  play(() => {
    room = Classroom()
    room.arrange("Ann Ben Cy | Dee Eve Flo")
    room.write_down("Ann: Dee Eve Flo")
    tab = open_form(room, "Ann")
    tab.type(field, "Ben")
    expect tab.has_text(css("dialog"), "That's three. Remove one to pick another.")
    tab.click("Save choices")
    expect tab.has_text(css("dialog"), advice) and answers_read(room)[0] == "Dee, Eve and Flo"
  })
}

test "an answer can still be written down after a friend in it has left the class" with test_tabs {
  play(() => {
    room = Classroom()
    room.write_down("Ann: Ben Dee")
    tab = open_board(room)
    for step in ["Choices (1 of 6 answered)", "Answer for Ann"] { tab.click(step) }
    room.remove("Dee")
    wait(3s)
    tab.type(field, "f")
    tab.click(role(:option, "Flo"))
    tab.click("Save choices")
    expect room.board().choices[room.id("Ann")] == room.ids("Ben Flo")
  })
}

test "a classmate who leaves is dropped from an answer that's being written down" with test_tabs {
  play(() => {
    room = Classroom()
    tab = open_board(room)
    for step in ["Choices (0 of 6 answered)", "Answer for Ann"] { tab.click(step) }
    for name in ["Ben", "Cy", "Dee"] { pick(tab, field, name) }

    tab.type(field, "Eve")
    expect tab.count(role(:option, "Eve")) == 0
    room.remove("Cy")
    wait(3s)
    tab.type(field, "")
    tab.press("escape")
    tab.click("Save choices")
    expect room.board().choices[room.id("Ann")] == room.ids("Ben Dee")

    // Naming nobody is an answer, though the form hasn't changed.
    for step in ["Answer for Ben", "Save choices"] { tab.click(step) }
    expect room.board().choices.get(room.id("Ben")) == room.ids("")
  })
}

type Step = enter_text | pick | remove | press_enter | press_down | click_field | leave_field | save

const entries: List<Text> = ["Ben", "Cy", "dee", "Fl", "e", "Ann", "Dea", "Dee, Eve", " ", ""]

test "however the form is filled in, it saves all that it shows or nothing" with test_tabs {
  set_time_limit(2m)
  seed = u32(each(0..16))
  play(() => {
    var rng = random.new(seed)
    room = Classroom()
    tab = open_form(room, "Ann")
    for _ in 0..16 {
      (text, saved_before) = (tab.value(field), room.board().choices)
      picked = room.board().students.filter(it => tab.is_visible("Remove: {it.name}"))
      step = Step.all[rng.below(Step.all.size)]
      match step {
        :enter_text => tab.type(field, entries[rng.below(entries.size)])
        :pick => if picked.size < 3 and not tab.is_visible("Remove: Eve") {
          tab.type(field, "Ev")
          tab.click(role(:option, "Eve"))
        }
        :remove => if picked.first() is some(first) {
          tab.press_in("Remove: {first.name}", "enter")
        }
        :press_enter => tab.press_in(field, "enter")
        :press_down => tab.press_in(field, "down")
        :click_field => tab.click(field)
        :leave_field => tab.press_in(field, "tab")
        :save => tab.press_in("Save choices", "enter")
      }

      if tab.is_visible(css("dialog")) {
        expect room.board().choices == saved_before
        if step is :save {
          expect not text.is_blank() and tab.has_text(css("dialog"), advice)
          expect tab.value(field) == text and picked.all(it => tab.is_visible("Remove: {it.name}"))
        }
      } else {
        expect text.is_blank()
        expect room.board().choices[room.id("Ann")].sorted()
          == picked.map(it => copy it.id).sorted()
        wait(1s)
        tab.click("Answer for Ann")
      }
    }
  })
}
