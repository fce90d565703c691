// A student whose named friends have all left the class.
import test_tabs { css }
import server/scenarios
import ./board_page { answers_read, open_board }
import ./classroom { volcanoes }
import ./main { play }

with scenarios

test "the teacher reads that Ann's friends have left, and she counts as not having answered"
    with test_tabs {
  play(() => {
    room = volcanoes()
    _ = room.student("Ann").send(room.naming("Ben"))
    _ = room.student("Cy").send(room.naming("Ben Dee"))
    room.write_down("Dee:")
    room.remove("Ben")
    expect answers_read(room) == ["Their friends have left the class", "Dee", "Happy with anyone"]

    tab = open_board(room)
    expect tab.is_visible("Choices (2 of 3 answered)")
    tab.visit("/")
    expect tab.texts(css(".projects small")) == ["2 answered · 0 placed"]
  })
}
