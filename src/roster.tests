import tasks
import test_tabs { css }
import server/scenarios
import ./account { joined }
import ./classroom { Classroom, numbered_names }
import ./main { play }
import ./people { invited }
import ./classes
import ./enrollment
import ./screens { open_class }

with scenarios

test "a pasted class list is tidied and sorted, and each student gets a slip with their own code"
    with test_tabs {
  play(() => {
    (tess, _) = invited("tess", :teacher)
    id = tess.send(Server.classes.create("8B"))
    tab = tess.open_tab("/classes/{id}")
    tab.click("Add students")
    tab.type("Names, one on each line", "Cy\tYoung\n\n  ann Lee \nBen")
    tab.click("Add to class")
    expect tab.texts(css("td .name")) == ["ann Lee", "Ben", "Cy Young"]
    expect tab.is_visible("0 of 3 joined")

    codes = tess.send(Server.roster.list(id)).filter_map(entry => entry.code)
    expect Set.of(codes).size == 3 and tab.texts(css(".join-code")) == codes
    tab.click("Print codes")
    expect tab.texts(css(".slips .name")) == ["ann Lee", "Ben", "Cy Young"]
    expect tab.texts(css(".slips .join-code")) == codes
  })
}

test "a list with a mistake in it adds nobody, and says why" {
  play(() => {
    (tess, _) = invited("tess", :teacher)
    id = tess.send(Server.classes.create("8B"))
    tess.send(Server.roster.add(id, "Zoë"))
    mistakes: List<(Text, Text)> = [
      ("Ben\nZOË", "Two students would be called ZOË. Add an initial to one."),
      ("Ben\nben", "Two students would be called ben. Add an initial to one."),
      (" \n", "Enter at least one name."),
      ("Ben\n{"x".repeat(101)}", "Put one name on each line, of up to 100 characters."),
      (numbered_names(100), "A class can have up to 100 students."),
    ]

    for (names, message) in mistakes {
      expect tess.send(Server.roster.add(id, names)) fails e and e.message == message
    }

    expect tess.send(Server.roster.list(id)).size == 1
    tess.send(Server.roster.add(id, numbered_names(99)))
  })
}

test "a student is renamed, but not to a classmate's name" with test_tabs {
  play(() => {
    room = Classroom("Ann\nBen")
    tab = open_class(room)
    tab.click("Change Ann")
    tab.click("Rename")
    tab.type("New name", "ben")
    tab.click("Save")
    expect tab.is_visible("Two students would be called ben. Add an initial to one.")
    tab.type("New name", "ANN")
    tab.click("Save")
    expect tab.texts(css("td .name")) == ["ANN", "Ben"]
  })
}

test "a new code shuts out the account that used the old one, and hides what it named"
    with test_tabs {
  play(() => {
    room = Classroom()
    first = room.student("Ann")
    _ = first.send(room.naming("Ben"))
    tab = open_class(room)
    for step in ["Change Ann", "Give a new code", "Replace code"] { tab.click(step) }
    expect room.friends_seen_by(first) fails e and e.kind is :not_found

    second = joined("real-ann")
    second.send(Server.enrollment.join(room.code("Ann")))
    expect room.answer_seen_by(second) is :missing
  })
}

test "an unused code can be replaced, unless the student has just joined with it" {
  play(() => {
    room = Classroom()
    room.write_down("Ann: Ben")
    lost = room.code("Ann")
    room.teacher.send(Server.roster.give_new_code(room.class_id, Seen.of(room.entry("Ann"))))
    expect joined("mal").send(Server.enrollment.join(lost)) fails e and e.kind is :invalid

    late_call = Server.roster.give_new_code(room.class_id, Seen.of(room.entry("Ann")))
    ann = room.student("Ann")
    expect room.teacher.send(late_call) fails e and e.code == "changed_elsewhere"
    expect room.answer_seen_by(ann) is :written_down
    expect room.board().choices[room.id("Ann")] == room.ids("Ben")
  })
}

test "a name that differs only in its spaces is still a classmate's" {
  play(() => {
    room = Classroom("Ann\nBen Li")
    lookalikes: List<Name> = ["Ben Li ", " Ben Li", "Ben  Li", "Ben\tLi", "Ben\u{a0}Li"]
    for name in lookalikes {
      renaming = Server.roster.rename(room.class_id, room.id("Ann"), Edit.of(Name("Ann"), name))
      expect room.teacher.send(renaming) fails e and e.message.starts_with("Two students would be")
    }
  })
}

test "an invisible mark that's pasted with the list makes no second Ann, and no nameless student" {
  play(() => {
    room = Classroom("Ann")
    expect room.teacher.send(Server.roster.add(room.class_id, "\u{200e}Ann")) fails e
      and e.message.starts_with("Two students would be")

    room.teacher.send(Server.roster.add(room.class_id, "Ben\n\u{200e}\nCy"))
    expect room.board().students.map(it => copy it.name) == ["Ann", "Ben", "Cy"]
  })
}

// Every character that Unicode says draws nothing, apart from the spaces.
fn invisible_characters() -> List<Char> {
  var found = List<Char>()
  for property in ["Default_Ignorable_Code_Point", "Cc"] {
    for range in (unicode.property_ranges(property) else panic("no such property")).chunks(2) {
      for code in range[0]..=range[1] { found.push(Char(code)) }
    }
  }

  found.filter(it => not it.is_space())
}

test "no invisible character makes a name different, wherever it is, or makes a name by itself" {
  others: Map<Text, Student> = Map.of_pairs([("1", Student { name: "Zoë Li", link: :code("A") })])
  for mark in invisible_characters() {
    for name in ["{mark}Zoë Li", "Zoe{mark}\u{308} Li", "Zoë {mark} Li", "Zoë Li {mark}"] {
      expect check_name_is_free(others, name) fails _
    }

    for name in ["{mark}Zoe Li", "Zoë{mark}Li", "Zoë Li {mark}B"] {
      check_name_is_free(others, name)
    }

    expect read_names("Ann\n{mark} {mark}\nBen") == ["Ann", "Ben"]
  }
}

test "lists that are sent at once can't repeat a name, or take a class past 100" {
  play(() => {
    room = Classroom(numbered_names(98))
    adding = ["Ann", "ann", "Ben", "Cy"].map(name => Server.roster.add(room.class_id, name))
    _ = simulate(only: [], () => tasks.map_index(4, i => room.teacher.post_call(adding[i])))
    names = room.teacher.send(Server.roster.list(room.class_id)).map(it => it.name.lower_ascii())
    expect names.size == 100 and Set.of(names).size == 100
  })
}
