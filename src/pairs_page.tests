// The pairs on a class's page.
import test_tabs { BrowserTab, css }
import server/scenarios { wait }
import ./classroom { Classroom }
import ./main { play }
import ./screens { mentions, open_class, pick }

with scenarios

fn open_pairs(room: Classroom) -> BrowserTab {
  tab = open_class(room)
  tab.click("Show pairs")
  tab
}

fn choose(tab: BrowserTab, one: Str, other: Str) {
  pick(tab, "Student", one)
  pick(tab, "Keep apart from", other)
}

fn add_pair(tab: BrowserTab, one: Str, other: Str) {
  choose(tab, one, other)
  tab.click("Add pair")
}

test "the teacher adds and removes pairs" with test_tabs {
  play(() => {
    room = Classroom()
    tab = open_pairs(room)
    expect tab.is_visible("Nobody is kept apart.")
    for (one, other) in [("Eve", "Cy"), ("Ann", "Ben"), ("Ben", "Ann")] {
      add_pair(tab, one, other)
    }

    expect tab.texts(css(".pairs .name")) == ["Ann and Ben", "Cy and Eve"]
    expect tab.is_visible("Ann and Ben will be kept apart.") and tab.value("Student") == ""

    for step in ["Remove the pair Ann and Ben", "Remove pair"] { tab.click(step) }
    expect room.pairs() == "Cy Eve" and not tab.screen().contains("Ann and Ben")
    add_pair(tab, "Ann", "Ann")
    expect tab.screen().contains("Choose two different students.")

    room.remove("Eve")
    wait(3s)
    expect tab.is_visible("Nobody is kept apart.")
  })
}

test "the teacher is told where a new pair shares a team, and whether it's published"
    with test_tabs {
  play(() => {
    room = Classroom()
    maps = room.another_project("Maps")
    for it in [room, maps] { it.arrange("Ann Ben Cy | Dee Eve Flo") }
    maps.publish()
    tab = open_pairs(room)
    add_pair(tab, "Ann", "Ben")
    expect tab.texts(css(".added p, .added li")) == [
      "Ann and Ben already share a team in these projects. Nobody has been moved.",
      "Maps, which is published",
      "Volcanoes, which isn't published",
    ]
  })
}

test "the class's page shows pairs only while the teacher asks, and its codes never do"
    with test_tabs {
  play(() => {
    room = Classroom()
    tab = open_class(room)
    page = tab.screen()
    tab.click("Print codes")
    codes = tab.screen()
    tab.back()

    tab.click("Show pairs")
    add_pair(tab, "Ann", "Ben")
    tab.click("Hide pairs")
    expect tab.screen() == page

    for step in ["Show pairs", "Print codes"] { tab.click(step) }
    expect tab.screen() == codes
    tab.back()
    expect tab.screen() == page

    for step in ["Print codes", "8B", "Show pairs", "Remove the pair Ann and Ben"] {
      tab.click(step)
    }

    tab.back()
    expect tab.screen() == codes
  })
}

test "a pair that's slow to save, or isn't saved, is named on no later screen" with test_tabs {
  (is_offline, next) = (each(false, true), each("Hide pairs", "Print codes"))
  play(() => {
    room = Classroom()
    room.arrange("Ann Ben |")
    tab = open_pairs(room)
    choose(tab, "Ann", "Ben")
    tab.set_network(if is_offline { :offline } else { :late_request(5s) })
    tab.click("Add pair")
    tab.click(next)
    wait(1m)
    expect_nobody_singled_out(tab)
  })
}

type Return = back | link | reload

test "a pair that was typed and not added isn't quoted when the teacher comes back" with test_tabs {
  way = Return.all[each(0..Return.all.size)]
  play(() => {
    tab = open_pairs(Classroom())
    choose(tab, "Ann", "Ben")
    tab.click("Print codes")
    expect_nobody_singled_out(tab)
    match way {
      :back => tab.back()
      :link => tab.click("8B")
      :reload => {
        tab.back()
        tab.reload()
      }
    }

    wait(3s)
    expect_nobody_singled_out(tab)
  })
}

// Ann and Ben are named as often as Dee is.
fn expect_nobody_singled_out(tab: BrowserTab) {
  for name in ["Ann", "Ben"] { expect mentions(tab, name) == mentions(tab, "Dee") }
}
