// Pairs to keep apart, on the teacher's board.
import calls { Edit }
import test_tabs { BrowserTab, css }
import server/scenarios { wait }
import ../share/friends { Friends }
import ./classroom { Classroom, numbered_names }
import ./main { play }
import ./pairs { naming_ann_and_ben }
import ./choices
import ./screens { chip, open_board, shown_teams, swap_as_suggested, swap_by_hand }

with scenarios

// Reads the refusal and closes it, which has to leave no trace of it.
fn refusal_on(tab: BrowserTab) -> Text {
  message = tab.texts(css(".refusal p")).join("")
  tab.click("OK")
  expect not tab.screen().contains(message)
  message
}

// The screen hears nothing during these steps, and its own calls go out afterward.
fn while_stale(tab: BrowserTab, steps: fn()) {
  tab.set_network(:offline)
  steps()
  tab.set_network(:ok)
  wait(10s)
}

test "a placing, a drag and a swap that would bring a pair together are refused" with test_tabs {
  play(() => {
    room = Classroom()
    room.keep_apart("Ann Ben")
    room.arrange("Ann Cy | Ben Dee")
    tab = open_board(room)
    for step in [chip("Ben"), "Place Ben in Team 1"] { tab.click(step) }
    expect refusal_on(tab) == naming_ann_and_ben
    tab.drag(chip("Ben"), chip("Cy"))
    wait(1s)
    expect refusal_on(tab) == naming_ann_and_ben
    swap_by_hand(tab, "Ben", "Cy, Team 1")
    expect refusal_on(tab) == naming_ann_and_ben
    expect shown_teams(tab) == "Ann Cy | Ben Dee" and not tab.is_visible("Undo")

    swap_by_hand(tab, "Ann", "Ben, Team 2")
    expect room.teams() == "Ben Cy | Ann Dee"
  })
}

test "a stale screen is judged by the saved list" with test_tabs {
  play(() => {
    room = Classroom()
    room.write_down("Ann: Dee")
    room.arrange("Ann Ben Cy | Dee Eve Flo")
    tab = open_board(room)
    while_stale(tab, () => {
      room.keep_apart("Ben Eve")
      swap_as_suggested(tab, "Swap Ann and Eve")
    })

    expect refusal_on(tab).ends_with(": Ben and Eve.")
    expect tab.texts(css(".swap b")) == ["Swap Ann and Flo", "Swap Dee and Cy"]

    while_stale(tab, () => {
      room.keep_apart("Ann Ben")
      for step in ["Publish teams", "Publish"] { tab.click(step) }
    })

    expect refusal_on(tab)
      == "Before you publish, part the students who are kept apart: Ann and Ben."
    expect room.board().stage is :choosing and room.teams() == "Ann Ben Cy | Dee Eve Flo"
  })
}

test "an undo that's refused away from the board names the two only back on it" with test_tabs {
  play(() => {
    room = Classroom()
    room.arrange("Ann Ben |")
    tab = open_board(room)
    tab.click("Start over")
    room.keep_apart("Ann Ben")
    tab.set_network(:late_request(1s))
    for step in ["Undo", "8B"] { tab.click(step) }
    wait(3s)
    expect tab.is_visible("That change wasn't made. Open its project to see why.")
    expect not tab.screen().contains("Ann and Ben") and room.teams() == " | "
    tab.click("Volcanoes")
    expect refusal_on(tab) == naming_ann_and_ben
  })
}

test "picking a student shows whom they're kept apart from, and the teams that rules out"
    with test_tabs {
  play(() => {
    room = Classroom()
    room.keep_apart("Ann Ben, Ben Flo")
    room.write_down("Ben: Cy")
    room.arrange("Ann Cy | Ben Dee")
    tab = open_board(room)
    expect tab.count(css(".rivals, .ruled-out")) == 0
    tab.click(chip("Ben"))
    expect tab.texts(css(".rivals span"))
      == ["Ann · Team 1", "Flo · not placed", "That rules out Team 1."]
    expect tab.texts(css(".place")) == ["Ruled out"]

    tab.click(chip("Flo"))
    expect tab.texts(css(".rivals span")) == ["Ben · Team 2", "That rules out Team 2."]
    expect tab.texts(css(".place")) == ["Place here", "Ruled out"]
  })
}

test "a move isn't refused for a pair that has been removed on another screen" with test_tabs {
  play(() => {
    room = Classroom()
    room.keep_apart("Ann Ben")
    room.arrange("Ann |")
    tab = open_board(room)
    while_stale(tab, () => {
      room.allow_together("Ann", "Ben")
      tab.click("Place Ben in Team 1")
      expect tab.is_visible("That rules out Team 1.") and shown_teams(tab) == "Ann | "
    })

    expect shown_teams(tab) == "Ann Ben | "
  })
}

test "a clash is marked and listed until the teacher parts the two, which can't be undone"
    with test_tabs {
  play(() => {
    room = Classroom()
    room.arrange("Ann Ben Cy | Dee Eve Flo")
    room.keep_apart("Ann Ben, Ann Flo")
    tab = open_board(room)
    swap_by_hand(tab, "Cy", "Dee, Team 2")
    expect tab.texts(css(".clashes li")) == ["Ann and Ben, in Team 1"]
    expect tab.texts(css(".clashing .name")) == ["Ann", "Ben"] and tab.is_disabled("Publish teams")

    swap_by_hand(tab, "Ben", "Eve, Team 2")
    expect tab.count(css(".clashes, .clashing")) == 0
    expect tab.is_visible("The swap is made.") and not tab.is_visible("Undo")
    for step in ["Publish teams", "Publish"] { tab.click(step) }
    expect room.board().stage is :published and shown_teams(tab) == "Ann Dee Eve | Ben Cy Flo"
  })
}

test "the published screen is the same with pairs, and shows a clash only once it's unpublished"
    with test_tabs {
  play(() => {
    room = Classroom()
    room.arrange("Ann Ben Cy | Dee Eve Flo")
    room.publish()
    tab = open_board(room)
    without_pairs = tab.screen()
    room.keep_apart("Ann Ben, Ann Dee")
    tab.reload()
    expect tab.screen() == without_pairs

    for step in ["Unpublish", "Unpublish teams"] { tab.click(step) }
    expect tab.texts(css(".clashes li")) == ["Ann and Ben, in Team 1"]
    expect tab.is_disabled("Publish teams")
  })
}

test "the teacher reads when it's pairs that leave a student with no swap" with test_tabs {
  by_pairs = "Some swaps would work, but each would put together a pair that you keep apart."
  (answers, pairs, reason) = each(
    ("Ann: Dee", "Ben Eve, Cy Flo", by_pairs),
    ("Ann: Dee Eve", "Ann Dee, Ben Eve, Cy Eve, Ann Flo", by_pairs),
    (
      "Ann: Dee, Ben: Ann, Eve: Flo",
      "Ben Dee, Dee Ann",
      "They're kept apart from everyone they named.",
    ),
    ("Ann: Dee, Ben: Ann", "Ben Dee", by_pairs),
    (
      "Ann: Dee, Ben: Ann, Eve: Dee",
      "Ben Dee",
      "No single swap would help without stranding someone else.",
    ),
  )

  play(() => {
    room = Classroom()
    room.write_down(answers)
    room.arrange("Ann Ben Cy | Dee Eve Flo")
    room.keep_apart(pairs)
    expect open_board(room).texts(css(".no-swap")) == [reason]
  })
}

test "a student who is kept apart from her only friend is published with the usual warning"
    with test_tabs {
  play(() => {
    room = Classroom()
    room.keep_apart("Ann Dee")
    _ = room.student("Ann").send(room.naming("Dee"))
    room.arrange("Ann Ben Cy | Dee Eve Flo")
    tab = open_board(room)
    expect tab.texts(css(".case h3, .swap, .no-swap"))
      == ["Ann", "They're kept apart from everyone they named."]
    tab.click("Publish teams")
    expect tab.has_text(css("dialog"), "Ann will have none of their choices.")
    tab.click("Publish")
    expect room.board().stage is :published
  })
}

test "the rest are placed apart, and the teacher is told who's left out" with test_tabs {
  play(() => {
    room = Classroom()
    room.write_down("Ann: Ben")
    room.keep_apart("Ann Ben, Ann Cy, Ann Dee")
    tab = open_board(room)
    tab.click("Place the rest")
    expect room.teams() is "Ann Eve Flo | Ben Cy Dee" | "Ben Cy Dee | Ann Eve Flo"
    expect tab.count(css(".shut-out")) == 0

    room.keep_apart("Ann Eve")
    for step in ["Start over", "Empty the teams", "Place the rest"] { tab.click(step) }
    expect tab.is_visible("Placed 5 students.")
    expect tab.is_visible(
      "Left out: Ann. Every team with room has someone they're kept apart from."
    )
  })
}

test "nobody is moved to let in a student who is kept apart from each team" with test_tabs {
  play(() => {
    room = Classroom()
    room.arrange("Ann | Ben")
    room.keep_apart("Cy Ann, Cy Ben")
    tab = open_board(room)
    tab.click("Place the rest")
    expect room.teams().starts_with("Ann") and room.teams().contains("| Ben")
    expect tab.texts(css(".tray .name")) == ["Cy"] and tab.is_disabled("Publish teams")
    expect tab.is_visible("Left out: Cy. Every team with room has someone they're kept apart from.")
    expect room.publish() fails e and e.message == "Place every student before you publish."
  })
}

test "the rest are placed in the largest class, with the most pairs" with test_tabs {
  set_time_limit(2m)
  play(() => {
    room = Classroom(numbered_names(100), team_size: 4)
    ring = room.board().students.map(it => copy it.id)
    for i, student in ring {
      named = Edit.of(Friends([]), Friends([3, 4, 5].map(step => copy ring[(i + step) % 100])))
      _ = room.teacher.send(Server.choices.save_for(room.project_id, student, named))
      for step in [1, 2] {
        _ = room.teacher.send(Server.pairs.add(room.class_id, student, ring[(i + step) % 100]))
      }
    }

    open_board(room).click("Place the rest")
    placed = room.board().plan.placed
    expect placed.size == 100
    for i, student in ring {
      expect [1, 2].all(step => placed[student] != placed[ring[(i + step) % 100]])
    }
  })
}
