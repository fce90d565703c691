// The order of names, on each screen.
import test_tabs { css }
import server/scenarios
import ./board_page { open_board }
import ./classroom { Classroom }
import ./main { play }
import ./roster

with scenarios

test "accents and capitals don't put a name last" with test_tabs {
  play(() => {
    room = Classroom("Zoe\nÉmile\nAnn\nÁlvaro\nÖmer\nOmar\nben\nÇelik")
    ordered = "Álvaro Ann ben Çelik Émile Omar Ömer Zoe"
    room.keep_apart("Omar Zoe, Émile Ömer")
    tab = room.teacher.open_tab("/classes/{room.class_id}")
    expect tab.texts(css("td .name")).join(" ") == ordered
    tab.click("Show pairs")
    expect tab.texts(css(".pairs .name")) == ["Émile and Ömer", "Omar and Zoe"]
    tab.click("Print codes")
    expect tab.texts(css(".slips .name")).join(" ") == ordered

    board = open_board(room)
    expect board.texts(css(".tray .name")).join(" ") == ordered
    board.click("Choices (0 of 8 answered)")
    expect board.texts(css("td .name")).join(" ") == ordered
    form = room.student("Ann").open_tab("/my/{room.project_id}")
    expect form.texts(css(".tile .name")).join(" ") == ordered.replace("Ann ", "")
  })
}

test "names that differ only by an accent are two students, in a fixed order" {
  added = each("Rene\nRené", "René\nRene")
  play(() => {
    room = Classroom("Zoe\nÖmer")
    room.teacher.send(Server.roster.add(room.class_id, added))
    for _ in 0..2 {
      expect room.board().students.map(it => copy it.name) == ["Ömer", "Rene", "René", "Zoe"]
      scenarios.kill()
      scenarios.start([])
    }
  })
}
