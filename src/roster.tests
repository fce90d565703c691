import tasks
import test_tabs { css }
import server/scenarios
import ./account { joined }
import ./classroom { Classroom, numbered_names }
import ./main { play }
import ./people { invited }
import ./classes
import ./enrollment
import ./screens { open_class }

with scenarios

test "a pasted class list is tidied and sorted, and each student gets a slip with their own code"
    with test_tabs {
  play(() => {
    (tess, _) = invited("tess", :teacher)
    id = tess.send(Server.classes.create("8B"))
    tab = tess.open_tab("/classes/{id}")
    tab.click("Add students")
    tab.type("Names, one on each line", "Cy\tYoung\n\n  ann Lee \nBen")
    tab.click("Add to class")
    expect tab.texts(css("td .name")) == ["ann Lee", "Ben", "Cy Young"]
    expect tab.is_visible("0 of 3 joined")

    codes = tess.send(Server.roster.list(id)).filter_map(entry => entry.code)
    expect Set.of(codes).size == 3 and tab.texts(css(".join-code")) == codes
    tab.click("Print codes")
    expect tab.texts(css(".slips .name")) == ["ann Lee", "Ben", "Cy Young"]
    expect tab.texts(css(".slips .join-code")) == codes
  })
}

test "a list with a mistake in it adds nobody, and says why" {
  play(() => {
    (tess, _) = invited("tess", :teacher)
    id = tess.send(Server.classes.create("8B"))
    tess.send(Server.roster.add(id, "Zoë"))
    mistakes: List<(Text, Text)> = [
      ("Ben\nZOË", "Two students would be called ZOË. Add an initial to one."),
      ("Ben\nben", "Two students would be called ben. Add an initial to one."),
      (" \n", "Enter at least one name."),
      ("Ben\n{"x".repeat(101)}", "Put one name on each line, of up to 100 characters."),
      (numbered_names(100), "A class can have up to 100 students."),
    ]

    for (names, message) in mistakes {
      expect tess.send(Server.roster.add(id, names)) fails e and e.message == message
    }

    expect tess.send(Server.roster.list(id)).size == 1
    tess.send(Server.roster.add(id, numbered_names(99)))
  })
}

test "a student is renamed, but not to a classmate's name" with test_tabs {
  play(() => {
    room = Classroom("Ann\nBen")
    tab = open_class(room)
    tab.click("Change Ann")
    tab.click("Rename")
    tab.type("New name", "ben")
    tab.click("Save")
    expect tab.is_visible("Two students would be called ben. Add an initial to one.")
    tab.type("New name", "ANN")
    tab.click("Save")
    expect tab.texts(css("td .name")) == ["ANN", "Ben"]
  })
}

test "a new code shuts out the account that used the old one, and hides what it named"
    with test_tabs {
  play(() => {
    room = Classroom()
    first = room.student("Ann")
    _ = first.send(room.naming("Ben"))
    tab = open_class(room)
    for step in ["Change Ann", "Give a new code", "Replace code"] { tab.click(step) }
    expect room.friends_seen_by(first) fails e and e.kind is :not_found

    second = joined("real-ann")
    second.send(Server.enrollment.join(room.code("Ann")))
    expect room.answer_seen_by(second) is :missing
  })
}

test "an unused code can be replaced, unless the student has just joined with it" {
  play(() => {
    room = Classroom()
    room.write_down("Ann: Ben")
    lost = room.code("Ann")
    room.teacher.send(Server.roster.give_new_code(room.class_id, Seen.of(room.entry("Ann"))))
    expect joined("mal").send(Server.enrollment.join(lost)) fails e and e.kind is :invalid

    late_call = Server.roster.give_new_code(room.class_id, Seen.of(room.entry("Ann")))
    ann = room.student("Ann")
    expect room.teacher.send(late_call) fails e and e.code == "changed_elsewhere"
    expect room.answer_seen_by(ann) is :written_down
    expect room.board().choices[room.id("Ann")] == room.ids("Ben")
  })
}

test "lists that are sent at once can't repeat a name, or take a class past 100" {
  play(() => {
    room = Classroom(numbered_names(98))
    adding = ["Ann", "ann", "Ben", "Cy"].map(name => Server.roster.add(room.class_id, name))
    _ = simulate(only: [], () => tasks.map_index(4, i => room.teacher.post_call(adding[i])))
    names = room.teacher.send(Server.roster.list(room.class_id)).map(it => it.name.lower_ascii())
    expect names.size == 100 and Set.of(names).size == 100
  })
}
