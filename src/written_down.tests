// An answer that the teacher wrote down, once an account has joined as its student.
import test_tabs
import server/scenarios
import ./classroom { volcanoes }
import ./main { play }

with scenarios

test "whoever uses Ann's code finds nobody ticked, and the teacher still reads Ben" with test_tabs {
  play(() => {
    room = volcanoes()
    room.write_down("Ann: Ben")
    tab = room.student("Ann").open_tab("/my/{room.project_id}")
    expect not tab.is_checked("Ben") and tab.is_visible("0 of 3 picked")
    expect room.board().choices[room.id("Ann")] == room.ids("Ben")
  })
}
