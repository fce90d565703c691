// When Undo is offered, and when "Start over" asks first.
import calls { Seen }
import test_tabs { BrowserTab, css }
import server/scenarios { wait }
import ../share/apart
import ./classroom { Classroom }
import ./main { play }
import ./screens { change_sizes, open_board, open_class, swap_as_suggested, swap_by_hand }
import ./teams

with scenarios

test "an Undo goes when the teacher leaves its project, and doesn't come back" with test_tabs {
  play(() => {
    room = Classroom()
    _ = room.another_project("Maps")
    tab = open_board(room)
    tab.click("Place the rest")
    expect tab.is_visible("Undo")
    for link in ["8B", "Maps", "8B", "Volcanoes"] {
      tab.click(link)
      expect not tab.is_visible("Undo")
    }

    placed = room.board().plan
    expect placed.placed.size == 6
    tab.click("Start over")
    expect tab.count(css("dialog")) == 0 and room.teams() == " | "
    tab.click("Undo")
    expect room.board().plan == placed
  })
}

test "an Undo goes when its project is deleted on another screen" with test_tabs {
  play(() => {
    room = Classroom()
    tab = open_board(room)
    tab.click("Place the rest")
    room.teacher.send(room.deleting())
    wait(3s)
    expect not tab.is_visible("Undo")
  })
}

test "reloading while an Undo is offered doesn't warn of an unsaved change" with test_tabs {
  play(() => {
    tab = open_board(Classroom())
    tab.click("Place the rest")
    wait(3s)
    tab.reload()
    expect tab.browser_messages().is_empty()
      and not tab.screen().contains("may not have been saved")
  })
}

test "a newer change replaces the Undo of an older one" with test_tabs {
  play(() => {
    room = Classroom()
    room.arrange("Ann Ben Cy | Dee Eve Flo")
    tab = open_board(room)
    change_sizes(tab, "Teams of 2")
    expect tab.is_visible("The sizes are saved.") and room.teams() == "Ann Ben | Dee Eve | "

    swap_by_hand(tab, "Ann", "Dee, Team 2")
    expect room.teams() == "Ben Dee | Ann Eve | "
    expect tab.texts(css(".toast")) == ["The swap is made. Undo ×"]
    tab.click("Undo")
    expect room.teams() == "Ann Ben | Dee Eve | " and room.board().plan.sizes == [2, 2, 2]
    expect not tab.is_visible("Undo")
  })
}

test "an Undo that's still showing can't change published teams" with test_tabs {
  play(() => {
    room = Classroom()
    tab = open_board(room)
    for step in ["Place the rest", "Publish teams", "Publish", "Undo"] { tab.click(step) }
    expect tab.screen().contains("These teams are published. Unpublish them to make a change.")
    expect room.board().stage is :published and room.board().plan.placed.size == 6
  })
}

test "the message with Undo sits clear of a phone's bottom bar" with test_tabs {
  play(() => {
    room = Classroom()
    room.arrange("Ann |")
    tab = open_board(room)
    tab.click("Start over")
    for width in [320, 390, 768, 769] {
      tab.resize(width, 800)
      expect not tab.bounding_box(css(".toast")).overlaps(tab.bounding_box(css(".shell nav")))
    }
  })
}

test "starting over can be undone, but not at the cost of later work" with test_tabs {
  play(() => {
    room = Classroom()
    room.arrange("Ann Ben | Cy")
    tab = open_board(room)
    tab.click("Start over")
    expect room.teams() == " | "
    tab.click("Undo")
    expect room.teams() == "Ann Ben | Cy"

    tab.click("Start over")
    room.arrange("| Flo")
    tab.click("Undo")
    expect room.teams() == " | Flo" and tab.screen().contains("The teams have changed since then")
  })
}

const warning = "can't be undone"

test "starting over asks first while a pair shares a team, and offers no Undo" with test_tabs {
  play(() => {
    room = Classroom()
    room.arrange("Ann Ben Cy | Dee Eve Flo")
    room.keep_apart("Ann Ben")
    tab = open_board(room)
    tab.click("Start over")
    expect tab.has_text(css("dialog"), warning)
    expect room.board().students.all(it => not tab.has_text(css("dialog"), it.name))
    tab.click("Cancel")
    expect room.teams() == "Ann Ben Cy | Dee Eve Flo"

    for step in ["Start over", "Empty the teams"] { tab.click(step) }
    expect room.teams() == " | " and not tab.is_visible("Undo")
  })
}

test "a late question about starting over isn't asked on another screen" with test_tabs {
  play(() => {
    room = Classroom()
    room.arrange("Ann Ben |")
    tab = open_board(room)
    tab.set_network(:offline)
    room.keep_apart("Ann Ben")
    for step in ["Start over", "8B"] { tab.click(step) }
    tab.set_network(:ok)
    wait(3s)
    expect tab.count(css("dialog")) == 0 and not tab.screen().contains("kept apart")
    expect room.teams() == "Ann Ben | "
  })
}

test "agreeing to start over doesn't lose work that's done elsewhere meanwhile" with test_tabs {
  play(() => {
    room = Classroom()
    room.arrange("Ann Ben |")
    room.keep_apart("Ann Ben")
    tab = open_board(room)
    tab.click("Start over")
    room.arrange("| Flo")
    wait(3s)
    tab.click("Empty the teams")
    expect room.teams() == "Ann Ben | Flo" and tab.screen().contains("The teams have changed")
  })
}

test "a swap that parts a pair offers no Undo, and a pair that's added later refuses one"
    with test_tabs {
  play(() => {
    room = Classroom()
    room.arrange("Ann Ben Cy | Dee Eve Flo")
    room.write_down("Ann: Dee")
    room.keep_apart("Ann Ben")
    tab = open_board(room)
    swap_as_suggested(tab, "Swap Ann and Eve")
    expect room.teams() == "Ben Cy Eve | Ann Dee Flo"
    expect tab.is_visible("The swap is made.") and not tab.is_visible("Undo")

    tab.click("Start over")
    expect tab.count(css("dialog")) == 0
    room.keep_apart("Cy Eve")
    wait(2s)
    tab.click("Undo")
    expect tab.has_text(css(".refusal"), ": Cy and Eve.") and room.teams() == " | "
  })
}

// Each change that offers an Undo.
type Change = suggested_swap | own_swap | sizes | emptying | filling

// Ann is stranded, and Flo is still to be placed.
fn nearly_done() -> Classroom {
  room = Classroom()
  room.write_down("Ann: Dee")
  room.arrange("Ann Cy Ben | Dee Eve")
  room
}

fn Change.make(self, tab: BrowserTab) {
  match self {
    :suggested_swap => swap_as_suggested(tab, "Swap Ann and Eve")
    :own_swap => swap_by_hand(tab, "Cy", "Dee, Team 2")
    :sizes => change_sizes(tab, "Make Team 1 smaller")
    :emptying => tab.click("Start over")
    :filling => tab.click("Place the rest")
  }
}

type Trip = stay | leave | leave_and_return

test "any change can be undone just until its project is left, however late it's saved"
    with test_tabs {
  (change, trip) = (Change.all[each(0..Change.all.size)], Trip.all[each(0..Trip.all.size)])
  is_late = each(false, true)
  play(() => {
    room = nearly_done()
    before = room.board().plan
    tab = open_class(room)
    tab.click("Volcanoes")
    if is_late { tab.set_network(:late_request(1s)) }
    change.make(tab)
    if trip is not :stay { tab.back() }
    if trip is :leave_and_return { tab.forward() }
    wait(3s)
    expect room.board().plan != before and tab.is_visible("Undo") == (trip is :stay)

    if trip is :stay {
      for step in ["Choices (1 of 6 answered)", "Undo"] { tab.click(step) }
      expect room.board().plan == before
    }
  })
}

// If `is_unheard`, the pair is added just before the change, and the screen doesn't know of it yet.
test "any change offers Undo exactly if it would work, and starting over otherwise asks"
    with test_tabs {
  change = Change.all[each(0..Change.all.size)]
  (other, is_unheard) = (each("Ben", "Flo"), each(false, true))
  play(() => {
    room = nearly_done()
    before = room.board().plan
    if not is_unheard { room.keep_apart("Ann {other}") }
    tab = open_board(room)
    if is_unheard {
      tab.set_network(:offline)
      room.keep_apart("Ann {other}")
    }

    change.make(tab)
    tab.set_network(:ok)
    wait(3s)
    was_asked = tab.count(css("dialog"), showing: warning) > 0
    if was_asked {
      expect room.board().plan == before
      tab.click("Empty the teams")
    }

    after = room.board().plan
    is_offered = tab.is_visible("Undo")
    expect after != before and tab.count(css(".toast")) == 1
    expect was_asked == (change is :emptying and not is_offered)
    if is_offered {
      tab.click("Undo")
      expect room.board().plan == before
    } else {
      undoing = Server.teams.rearrange(room.project_id, Seen.of(after), before)
      expect room.teacher.send(undoing) fails e and e.code == apart.refusal_code
    }
  })
}
