// The order of names, on each screen.
import calls { Edit }
import random
import test_tabs { css }
import server/scenarios { wait }
import ../share/friends { Friends }
import ./account { signed_in }
import ./classroom { Classroom }
import ./main { play }
import ./roster
import ./screens { open_board, open_class, open_project_as }
import ./state { Name }
import ./pairs
import ./teams
import ./choices
import ./people

with scenarios

test "accents and capitals don't put a name last" with test_tabs {
  play(() => {
    room = Classroom("Zoe\nÉmile\nAnn\nÁlvaro\nÖmer\nOmar\nben\nÇelik")
    ordered = "Álvaro Ann ben Çelik Émile Omar Ömer Zoe"
    room.keep_apart("Omar Zoe, Émile Ömer")
    tab = open_class(room)
    expect tab.texts(css("td .name")).join(" ") == ordered
    tab.click("Show pairs")
    expect tab.texts(css(".pairs .name")) == ["Émile and Ömer", "Omar and Zoe"]
    tab.click("Print codes")
    expect tab.texts(css(".slips .name")).join(" ") == ordered

    board = open_board(room)
    expect board.texts(css(".tray .name")).join(" ") == ordered
    board.click("Choices (0 of 8 answered)")
    expect board.texts(css("td .name")).join(" ") == ordered
    form = open_project_as(room, room.student("Ann"))
    expect form.texts(css(".tile .name")).join(" ") == ordered.replace("Ann ", "")
  })
}

test "names that differ only by an accent are two students, in a fixed order" {
  added = each("Rene\nRené", "René\nRene")
  play(() => {
    room = Classroom("Zoe\nÖmer")
    room.teacher.send(Server.roster.add(room.class_id, added))
    for _ in 0..2 {
      expect room.board().students.map(it => copy it.name) == ["Ömer", "Rene", "René", "Zoe"]
      scenarios.kill()
      scenarios.start([])
    }
  })
}

// These are in order, as worked out by hand. Some have an accent as a character of its own.
const in_order: List<Text> = [
  "ábel", "Ada", "Ada Lee", "Adam", "Åke", "ANN", "ben", "Çelik", "Cy", "Đặng", "Dee",
  "e\u{301}lodie", "Émile", "Eve", "Işık", "İsmail", "Ivy", "Łukasz", "Lyn", "Ñico", "Nina", "Omar",
  "Ömer", "Øyvind", "rene", "Renè", "René", "Şule", "Sven", "Zoe", "Žofia", "Άννα", "βασίλης",
  "Ёлка", "Женя",
]

fn is_in_order(names: [Text]) -> Bool {
  names.size > 1 and names == in_order.filter(name => names.has(name))
}

fn place_of(name: Str) -> Int { in_order.find(name) else panic("not one of the names") }

// Each line has two names, after `prefix` and with "and" between them.
fn places_in(lines: [Text], prefix: Str = "") -> List<List<Int>> {
  lines.map(line => line[prefix.size..].split_text(" and ").list().map(place_of))
}

test "every list of students or pairs has the same order, in any browser's language"
    with test_tabs {
  set_time_limit(2m)
  (seed, language) = each((1, "en"), (2, "sv"), (3, "tr"))
  play(() => {
    var rng = random.new(seed), names = copy in_order
    rng.shuffle(edit names)
    room = Classroom(names.join("\n"), team_size: 18)
    ids = names.map(name => room.id(name))
    for i in 18..34 {
      _ = room.teacher.send(Server.pairs.add(room.class_id, ids[i], ids[i + 1]))
    }

    room.teacher.open_tab("/").close()  // This signs her browser in.
    tab = test_tabs.open_blank_tab("tess")
    tab.set_language(language)
    tab.resize(1280, 3000)  // A table draws only the rows that are in view.
    for (address, header) in [
      ("/projects/{room.project_id}?show=choices", "Student"),
      ("/classes/{room.class_id}", "Name"),
    ] {
      tab.visit(address)
      expect tab.texts(css("td .name")) == in_order
      tab.click(css("th button", text: header))
      expect tab.texts(css("td .name")) == in_order
      tab.click(css("th button", text: header))
      expect tab.texts(css("td .name")) == in_order.reversed()
    }

    tab.click("Show pairs")
    pairs = places_in(tab.texts(css(".pairs .name")))
    expect pairs.size == 16 and pairs == pairs.map(pair => pair.sorted()).sorted()

    // The first names the second, who is in the other team. Each swap helps only the first.
    for i, id in ids[..18] {
      room.teacher.send(Server.teams.place(room.project_id, id, i % 2))
    }

    naming = Edit.of(Friends([]), Friends([copy ids[1]]))
    _ = room.teacher.send(Server.choices.save_for(room.project_id, ids[0], naming))
    board = open_board(room)
    board.click("Show all 16 swaps")
    swaps = places_in(board.texts(css(".swap b")), prefix: "Swap ")
    expect swaps == swaps.sorted()
    for list in [".tray", ".team:nth-child(1)", ".team:nth-child(2)"] {
      expect is_in_order(board.texts(css("{list} .name")))
    }
  })
}

test "accounts have that order too, and are still found by name" with test_tabs {
  play(() => {
    admin = signed_in("admin")
    for i, name in ["René", "Zoe", "Ivy", "Renè", "İsmail", "Işık", "ben"] {
      _ = admin.send(Server.people.invite(Name(name), "{"x".repeat(i + 1)}@example.com", :student))
    }

    tab = admin.open_tab("/people")
    expect tab.texts(css("td .name"))[1..]
      == ["ben", "Işık", "İsmail", "Ivy", "Renè", "René", "Zoe"]
    tab.type(css("input[type=search]"), "rene")
    wait(1s)
    expect tab.texts(css("td .name")) == ["Renè", "René"]
    tab.type(css("input[type=search]"), "0")
    wait(1s)
    expect tab.count(css("td .name")) == 0
  })
}
