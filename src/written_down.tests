// An answer that the teacher wrote down, once an account has joined as its student.
import calls
import test_tabs { css }
import server/backend
import server/private_rows { Private }
import server/scenarios
import ../share/plan { Plan }
import ./access
import ./choices
import ./classroom { four_in_twos }
import ./enrollment
import ./main { play }
import ./screens { answers_read, open_project_as }
import ./state { Choice, Class, Project, State, Student }
import ./teams

with scenarios

test "whoever uses Ann's code finds nobody ticked, and the teacher still reads Ben" with test_tabs {
  play(() => {
    room = four_in_twos()
    room.write_down("Ann: Ben")
    tab = open_project_as(room, room.student("Ann"))
    expect not tab.is_checked("Ben") and tab.is_visible("0 of 3 picked")
    expect tab.screen().contains("Your teacher has written down an answer for you.")
    expect answers_read(room)[0] == "Ben"
  })
}

test "a student is told only that there's an answer, before and after choosing closes"
    with test_tabs {
  named = each("Ben", "Cy Dee", "")
  play(() => {
    room = four_in_twos()
    room.write_down("Ann: {named}")
    tab = room.student("Ann").open_tab("/")
    expect tab.is_visible("Your teacher has written down an answer for you.")

    room.teacher.send(Server.teams.set_choosing(room.project_id, false))
    scenarios.wait(3s)
    tab.click("See more for Volcanoes")
    expect tab.texts(css(".outcome p, .outcome .name"))
      == ["Choosing has closed. Your teacher has written down an answer for you."]
  })
}

test "a student's own answer replaces the teacher's whole, with no conflict" with test_tabs {
  set_time_limit(2m)
  (written, own) = (each("Ben", "Cy", "Cy Dee", ""), each("Cy", ""))
  play(() => {
    room = four_in_twos()
    room.write_down("Ann: {written}")
    ann = room.student("Ann")
    tab = ann.open_tab("/")
    tab.click("Give your own answer for Volcanoes")
    if own != "" { tab.click(own) }
    tab.click(if own == "" { "I'm happy with anyone" } else { "Save my choices" })
    expect tab.is_visible("Change your answer for Volcanoes")
    expect room.friends_seen_by(ann) == room.ids(own)
    expect answers_read(room)[0] == if own == "" { "Happy with anyone" } else { own }
  })
}

test "a right guess at a written-down answer is refused like a wrong one" {
  play(() => {
    room = four_in_twos()
    room.write_down("Ann: Ben")
    ann = room.student("Ann")
    for guess in ["Ben", "Cy"] {
      change = calls.Edit.of(room.ids(guess), room.ids("Dee"))
      expect ann.send(Server.choices.save_mine(room.project_id, change)) fails e
        and e.code == "changed_elsewhere"
    }
  })
}

test "a written-down answer still counts for the teams, and stays hidden after publishing" {
  play(() => {
    room = four_in_twos()
    room.write_down("Ann: Ben")
    ann = room.student("Ann")
    room.arrange("Ann Cy | Ben Dee")
    expect room.publish() fails e and e.code == "changed_elsewhere"
    room.publish(stranded: "Ann")

    room.teacher.send(Server.teams.unpublish(room.project_id))
    room.teacher.send(Server.teams.set_choosing(room.project_id, true))
    scenarios.kill()
    scenarios.start([])
    expect room.answer_seen_by(ann) is :written_down
  })
}

test "an answer that an older release saved is hidden, unless its student had already joined" {
  // Such rows are read with the default for each field that's left out here.
  var db = State {}
  db.classes.put("8b", Class { teacher_id: "tess", name: "8B" })
  db.projects.put("p", Project { class_id: "8b", title: "Maps", stage: :choosing, plan: Plan {} })
  db.students.put(("8b", "s-ann"), Student { name: "Ann", link: :code("AAAAA-AAAAA") })
  db.students.put(("8b", "s-ben"), Student { name: "Ben", link: :account("ben") })
  db.choices.put(("p", "s-ann"), Private("s-ann", Choice { friends: ["s-ben"] }))
  db.choices.put(("p", "s-ben"), Private("s-ben", Choice { friends: ["s-ann"] }))

  (ann, ben) = (backend.fake_user("ann"), backend.fake_user("ben"))
  enrollment.join(ann, edit db, "AAAAA-AAAAA")
  expect access.own_answer(db, ann, "p") is :written_down
  expect access.own_answer(db, ben, "p") == :named(["s-ann"])
}
