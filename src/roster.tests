import test_tabs { css }
import server/scenarios
import ./main { play }
import ./people { invited }
import ./classes

with scenarios

test "a pasted class list is tidied and sorted, and each student gets a slip with their own code"
    with test_tabs {
  play(() => {
    (tess, _) = invited("tess", :teacher)
    id = tess.send(Server.classes.create("8B"))
    tab = tess.open_tab("/classes/{id}")
    tab.click("Add students")
    tab.type("Names, one on each line", "Cy\tYoung\n\n  ann Lee \nBo")
    tab.click("Add to class")
    expect tab.texts(css("td .name")) == ["ann Lee", "Bo", "Cy Young"]
    expect tab.is_visible("0 of 3 joined")

    codes = tess.send(Server.roster.list(id)).filter_map(entry => entry.code)
    expect Set.of(codes).size == 3 and tab.texts(css(".join-code")) == codes
    tab.click("Print codes")
    expect tab.texts(css(".slips .name")) == ["ann Lee", "Bo", "Cy Young"]
    expect tab.texts(css(".slips .join-code")) == codes
  })
}

test "a list with a mistake in it adds nobody, and says why" {
  play(() => {
    (tess, _) = invited("tess", :teacher)
    id = tess.send(Server.classes.create("8B"))
    tess.send(Server.roster.add(id, "Zoë"))
    mistakes: List<(Text, Text)> = [
      ("Bo\nZOË", "Two students would be called ZOË. Add an initial to one."),
      ("Bo\nbo", "Two students would be called bo. Add an initial to one."),
      (" \n", "Enter at least one name."),
      ("Bo\n{"x".repeat(101)}", "Put one name on each line, of up to 100 characters."),
      (numbered_names(100), "A class can have up to 100 students."),
    ]

    for (names, message) in mistakes {
      expect tess.send(Server.roster.add(id, names)) fails e and e.message == message
    }

    expect tess.send(Server.roster.list(id)).size == 1
    tess.send(Server.roster.add(id, numbered_names(99)))
  })
}

pub fn numbered_names(count: Int) -> Text {
  List.filled_by(count, number => Text("Student {number.zero_pad(2)}")).join("\n")
}
