// The form on which the teacher writes down a student's choices.
import random
import test_tabs { BrowserTab, css, role }
import server/scenarios
import ./classroom { Classroom }
import ./main { play }
import ./screens { answers_read, open_choices }

with scenarios

const field = "Up to three classmates"
const advice = "Choose a classmate from the list, or clear what you've typed."

fn open_form(room: Classroom, name: Str) -> BrowserTab {
  tab = open_choices(room)
  tab.click("Answer for {name}")
  tab
}

test "a name that's typed and not picked stops the form, until it's picked" with test_tabs {
  (typed, presses_enter) = each(("Dee", false), ("Dea", true), ("Dee, Eve", true))
  play(() => {
    room = Classroom()
    room.arrange("Ann Ben Cy | Dee Eve Flo")
    tab = open_form(room, "Ann")
    tab.type(field, typed)
    if presses_enter { tab.press("enter") } else { tab.click("Save choices") }
    expect answers_read(room)[0] == "No answer yet"
    expect tab.has_text(css("dialog"), advice) and tab.value(field) == typed

    tab.type(field, "De")
    for step in [role(:option, "Dee"), "Save choices"] { tab.click(step) }
    expect tab.texts(css(".answer"))[0] == "Dee"
    tab.click("Teams")
    expect tab.texts(css(".student.stranded .name")) == ["Ann"]
  })
}

test "a stopped form keeps what's picked, and saves once the text is cleared" with test_tabs {
  play(() => {
    room = Classroom()
    tab = open_form(room, "Ann")
    tab.type(field, "Eve")
    tab.press("enter")
    tab.type(field, "Flo")
    tab.click("Save choices")
    expect room.board().choices.is_empty() and tab.is_visible("Remove: Eve")

    tab.type(field, "")
    for step in ["Save choices", "Answer for Ben", "Save choices"] { tab.click(step) }
    expect tab.texts(css(".answer"))[..2] == ["Eve", "Happy with anyone"]
  })
}

type Step = enter_text | pick | remove | press_enter | press_down | click_field | leave_field | save

const entries: List<Text> = ["Ben", "Cy", "dee", "Fl", "e", "Ann", "Dea", "Dee, Eve", " ", ""]

test "however the form is filled in, it saves all that it shows or nothing" with test_tabs {
  set_time_limit(2m)
  seed = u32(each(0..16))
  play(() => {
    var rng = random.new(seed)
    room = Classroom()
    tab = open_form(room, "Ann")
    for _ in 0..16 {
      (text, saved_before) = (tab.value(field), room.board().choices)
      picked = room.board().students.filter(it => tab.is_visible("Remove: {it.name}"))
      step = Step.all[rng.below(Step.all.size)]
      match step {
        :enter_text => tab.type(field, entries[rng.below(entries.size)])
        :pick => if picked.size < 3 and not tab.is_visible("Remove: Eve") {
          tab.type(field, "Ev")
          tab.click(role(:option, "Eve"))
        }
        :remove => if picked.first() is some(first) {
          tab.press_in("Remove: {first.name}", "enter")
        }
        :press_enter => tab.press_in(field, "enter")
        :press_down => tab.press_in(field, "down")
        :click_field => tab.click(field)
        :leave_field => tab.press_in(field, "tab")
        :save => tab.press_in("Save choices", "enter")
      }

      if tab.is_visible(css("dialog")) {
        expect room.board().choices == saved_before
        if step is :save {
          expect not text.is_blank() and tab.has_text(css("dialog"), advice)
          expect tab.value(field) == text and picked.all(it => tab.is_visible("Remove: {it.name}"))
        }
      } else {
        expect text.is_blank()
        expect room.board().choices[room.id("Ann")].sorted()
          == picked.map(it => copy it.id).sorted()
        scenarios.wait(1s)
        tab.click("Answer for Ann")
      }
    }
  })
}
