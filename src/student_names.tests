import calls { Edit }
import server/scenarios
import ./classroom { Classroom }
import ./main { play }
import ./roster

with scenarios

test "a name that differs only in its spaces is still a classmate's" {
  play(() => {
    room = Classroom("Ann\nBen Li")
    lookalikes: List<Name> = ["Ben Li ", " Ben Li", "Ben  Li", "Ben\tLi", "Ben\u{a0}Li"]
    for name in lookalikes {
      renaming = Server.roster.rename(room.class_id, room.id("Ann"), Edit.of(Name("Ann"), name))
      expect room.teacher.send(renaming) fails e and e.message.starts_with("Two students would be")
    }
  })
}

test "an invisible mark that's pasted with the list makes no second Ann, and no nameless student" {
  play(() => {
    room = Classroom("Ann")
    expect room.teacher.send(Server.roster.add(room.class_id, "\u{200e}Ann")) fails e
      and e.message.starts_with("Two students would be")

    room.teacher.send(Server.roster.add(room.class_id, "Ben\n\u{200e}\nCy"))
    expect room.board().students.map(it => copy it.name) == ["Ann", "Ben", "Cy"]
  })
}

// Every character that Unicode says draws nothing, apart from the spaces.
fn invisible_characters() -> List<Char> {
  var found = List<Char>()
  for property in ["Default_Ignorable_Code_Point", "Cc"] {
    for range in (unicode.property_ranges(property) else panic("no such property")).chunks(2) {
      for code in range[0]..=range[1] { found.push(Char(code)) }
    }
  }

  found.filter(it => not it.is_space())
}

test "no invisible character makes a name different, wherever it is, or makes a name by itself" {
  others: Map<Text, Student> = Map.of_pairs([("1", Student { name: "Zoë Li", link: :code("A") })])
  for mark in invisible_characters() {
    for name in ["{mark}Zoë Li", "Zoe{mark}\u{308} Li", "Zoë {mark} Li", "Zoë Li {mark}"] {
      expect check_name_is_free(others, name) fails _
    }

    for name in ["{mark}Zoe Li", "Zoë{mark}Li", "Zoë Li {mark}B"] {
      check_name_is_free(others, name)
    }

    expect read_names("Ann\n{mark} {mark}\nBen") == ["Ann", "Ben"]
  }
}
