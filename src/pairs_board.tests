// Pairs to keep apart, on the teacher's board.
import test_tabs { BrowserTab, css }
import server/scenarios { wait }
import ./board_page { chip, open_board, shown_teams }
import ./classroom { Classroom, six_in_threes }
import ./main { play }
import ./pairs { naming_ann_and_ben }

with scenarios

// Reads the refusal and closes it, which has to leave no trace of it.
fn refusal_on(tab: BrowserTab) -> Text {
  message = tab.texts(css(".refusal p")).join("")
  tab.click("OK")
  expect not tab.screen().contains(message)
  message
}

fn swap_by_hand(tab: BrowserTab, name: Str, partner: Str) {
  for step in [chip(name), "Swap with", test_tabs.role(:menuitem, partner)] { tab.click(step) }
}

// This screen hears of no changes from elsewhere.
fn stale_board(room: Classroom) -> BrowserTab {
  tab = open_board(room)
  tab.set_network(:lost_request(1000), only: "/_calls/live")
  tab.reload()
  tab
}

test "a placing, a drag and a swap that would bring a pair together are refused" with test_tabs {
  play(() => {
    room = six_in_threes()
    room.keep_apart("Ann Ben")
    room.arrange("Ann Cy | Ben Dee")
    tab = open_board(room)
    for step in [chip("Ben"), "Place Ben in Team 1"] { tab.click(step) }
    expect refusal_on(tab) == naming_ann_and_ben
    tab.drag(chip("Ben"), chip("Cy"))
    wait(1s)
    expect refusal_on(tab) == naming_ann_and_ben
    swap_by_hand(tab, "Ben", "Cy, Team 1")
    expect refusal_on(tab) == naming_ann_and_ben
    expect shown_teams(tab) == "Ann Cy | Ben Dee" and not tab.is_visible("Undo")

    swap_by_hand(tab, "Ann", "Ben, Team 2")
    expect room.teams() == "Ben Cy | Ann Dee"
  })
}

test "a double click is still two placings, which both show at once" with test_tabs {
  play(() => {
    room = six_in_threes()
    tab = open_board(room)
    tab.set_network(:late_request(2s))
    tab.double_click("Place Ann in Team 1")
    expect shown_teams(tab) == "Ann Ben | "
    wait(10s)
    expect room.teams() == "Ann Ben | "
  })
}

test "a stale screen is judged by the saved list" with test_tabs {
  play(() => {
    room = six_in_threes()
    room.write_down("Ann: Dee")
    room.arrange("Ann Ben Cy | Dee Eve Flo")
    tab = stale_board(room)
    room.keep_apart("Ben Eve")
    wait(3s)
    tab.click(css(".swap b", text: "Swap Ann and Eve"))
    expect refusal_on(tab).ends_with(": Ben and Eve.")

    room.keep_apart("Ann Ben")
    wait(3s)
    for step in ["Publish teams", "Publish"] { tab.click(step) }
    expect refusal_on(tab)
      == "Before you publish, part the students who are kept apart: Ann and Ben."
    expect room.board().stage is :choosing and room.teams() == "Ann Ben Cy | Dee Eve Flo"
  })
}

test "an undo that's refused away from the board names the two only back on it" with test_tabs {
  play(() => {
    room = six_in_threes()
    room.arrange("Ann Ben |")
    room.keep_apart("Ann Ben")
    tab = open_board(room)
    for step in ["Start over", "8B", "Undo"] { tab.click(step) }
    expect tab.is_visible("That change wasn't made. Open its project to see why.")
    expect not tab.screen().contains("Ann and Ben") and room.teams() == " | "
    tab.click("Volcanoes")
    expect refusal_on(tab) == naming_ann_and_ben
  })
}
