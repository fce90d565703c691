// When Undo is offered.
import test_tabs { BrowserTab, css }
import server/scenarios { wait }
import ./board_page { chip, open_board }
import ./classroom { Classroom, six_in_threes }
import ./main { play }

with scenarios

test "an Undo goes when the teacher leaves its project, and doesn't come back" with test_tabs {
  play(() => {
    room = six_in_threes()
    _ = room.another_project("Maps")
    tab = open_board(room)
    tab.click("Place the rest")
    expect tab.is_visible("Undo")
    for link in ["8B", "Maps", "8B", "Volcanoes"] {
      tab.click(link)
      expect not tab.is_visible("Undo")
    }

    placed = room.board().plan
    expect placed.placed.size == 6
    tab.click("Start over")
    expect tab.count(css("dialog")) == 0 and room.teams() == " | "
    tab.click("Undo")
    expect room.board().plan == placed
  })
}
