import test_tabs { css }
import server/scenarios
import ./account { joined, signed_in }
import ./main { play }
import ./people { invited }
import ./screens { shown_teams }
import ./teams

test "the sample class comes with answers and empty teams, and can be added twice" with scenarios {
  play(() => {
    (tess, _) = invited("tess", :teacher)
    _ = tess.send(Server.sample.add_class())
    board = tess.send(Server.teams.board(tess.send(Server.sample.add_class())))
    expect board.choices.size == 25 and board.plan == Plan { sizes: [5, 5, 5, 5, 5] }

    named_by_ben = board.students.filter(it => board.choices[board.students[1].id].has(it.id))
    expect named_by_ben.map(it => copy it.name) == ["Diego Alvarez", "Liam Walsh"]
  })
}

test "the example in README.md goes as it says" with scenarios, test_tabs {
  play(() => {
    tab = signed_in("admin").open_tab("/")
    tab.click("Try a sample class")
    for name in ["Aisha Rahman", "Ben Carter"] { tab.click("Place {name} in Team 1") }
    for name in ["Chloe Martin", "Diego Alvarez"] { tab.click("Place {name} in Team 2") }
    expect tab.texts(css(".case h3"))
      == ["Aisha Rahman", "Ben Carter", "Chloe Martin", "Diego Alvarez"]

    tab.click(css(".case:nth-of-type(2) .swap b", text: "Swap Ben Carter and Chloe Martin"))
    expect shown_teams(tab) == "Aisha Rahman Chloe Martin | Ben Carter Diego Alvarez"
    expect tab.texts(css(".case h3")) == ["Aisha Rahman", "Chloe Martin"] and tab.is_visible("Undo")
    for step in ["Place the rest", "Publish teams", "Publish"] { tab.click(step) }
    team = tab.texts(css(".team:nth-child(2) .name"))
    expect team.size == 5 and team.has("Diego Alvarez")

    tab.click("Sample class")
    bens = joined("ben").open_tab("/")
    bens.type("Your code", tab.texts(css(".join-code"))[1])
    for step in ["Join class", "See your team for Bridge building"] { bens.click(step) }
    expect bens.texts(css(".portraits .name")) == team.filter(name => name != "Ben Carter")
  })
}
