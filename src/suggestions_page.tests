// The suggested swaps, through the page.
import calls { Edit }
import test_tabs { css }
import server/scenarios { wait }
import ../share/friends { Friends }
import ../share/plan { Plan }
import ./classroom { Classroom, numbered_names }
import ./main { play }
import ./choices
import ./screens { open_board, shown_teams, swap_as_suggested, swap_by_hand }

with scenarios

// Ann and Flo are stranded. Ben has only Cy, so neither of those two can be swapped.
fn two_stranded() -> Classroom {
  room = Classroom()
  room.write_down("Ann: Dee, Ben: Cy, Flo: Ben")
  room.arrange("Ann Ben Cy | Dee Eve Flo")
  room
}

test "each stranded student has just the safe swaps, with the most helpful first" with test_tabs {
  play(() => {
    tab = open_board(two_stranded())
    expect tab.texts(css(".case h3")) == ["Ann", "Flo"]
    expect tab.texts(css(".swap b")) == ["Swap Ann and Flo", "Swap Ann and Eve", "Swap Flo and Ann"]
    expect tab.texts(css(".swap small")) == [
      "Ann joins Dee",
      "Also helps Flo",
      "Ann joins Dee",
      "Flo joins Ben",
      "Also helps Ann",
    ]
  })
}

test "a swap is made once even if its reply is lost, and can be undone" with test_tabs {
  play(() => {
    room = two_stranded()
    tab = open_board(room)
    tab.set_network(each(:ok, :lost_reply(1)))
    swap_as_suggested(tab, "Swap Ann and Flo")
    wait(3s)
    expect shown_teams(tab) == "Ben Cy Flo | Ann Dee Eve"
    expect tab.is_visible("Everyone who's placed and named someone has a friend.")
    tab.click("Undo")
    expect room.teams() == "Ann Ben Cy | Dee Eve Flo"
  })
}

test "a long list of swaps opens in full" with test_tabs {
  play(() => {
    room = Classroom()
    room.write_down("Ann: Dee")
    room.arrange("Ann Ben Cy | Dee Eve Flo")
    tab = open_board(room)
    tab.click("Show all 4 swaps")
    expect tab.texts(css(".swap small"))[3] == "Dee joins Ann"
    expect tab.texts(css(".swap b"))
      == ["Swap Ann and Eve", "Swap Ann and Flo", "Swap Dee and Ben", "Swap Dee and Cy"]
  })
}

test "the teacher is told why a student has no swap" with test_tabs {
  play(() => {
    room = Classroom()
    room.write_down("Ann: Cy, Cy: Dee, Ben: Flo")
    room.arrange("Ann Ben | Cy Dee")
    expect open_board(room).texts(css(".no-swap")) == [
      "No single swap would help without stranding someone else.",
      "None of them has been placed yet.",
    ]
  })
}

test "the teacher can make a swap of their own, and sees whom it strands" with test_tabs {
  play(() => {
    tab = open_board(two_stranded())
    swap_by_hand(tab, "Cy", "Eve, Team 2")
    expect shown_teams(tab) == "Ann Ben Eve | Cy Dee Flo"
    expect tab.texts(css(".case h3")) == ["Ann", "Ben", "Flo"]
  })
}

test "the largest class is drawn with everyone stranded, and can be mixed afresh" with test_tabs {
  set_time_limit(120s)
  play(() => {
    room = Classroom(numbered_names(100))
    (board, id) = (room.board(), room.project_id)

    // Each student names three from the other of two teams, which gives a great many swaps.
    var plan = Plan { sizes: [50, 50] }
    for i, student in board.students {
      plan.placed[student.id] = i % 2
      friends = Friends([1, 3, 5].map(step => copy board.students[(i + step) % 100].id))
      _ = room.teacher.send(Server.choices.save_for(id, student.id, Edit.of(Friends([]), friends)))
    }

    _ = room.teacher.send(room.rearranging(plan))
    tab = open_board(room)

    // A student can trade with any of 50, or have any of three friends trade with any of 49.
    expect tab.count(css("button", text: "Show all 197 swaps")) == 100
    tab.click("Start over")
    tab.click("Place the rest")
    expect tab.texts(css(".progress dd")) == ["100 of 100", "100", "0", "0", "0"]
  })
}

test "a swap names only the friends that the student would end up with" with test_tabs {
  play(() => {
    room = Classroom()
    room.write_down("Ann: Ben Cy Flo")
    room.arrange("Ben Cy | Ann")
    tab = open_board(room)
    expect tab.texts(css(".case .end")) == ["Team 2"]
    expect tab.texts(css(".case .badge")) == ["Ben · Team 1", "Cy · Team 1", "Flo · not placed"]
    expect tab.texts(css(".swap b, .swap small"))
      == ["Swap Ann and Ben", "Ann joins Cy", "Swap Ann and Cy", "Ann joins Ben"]
  })
}
