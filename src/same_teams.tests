// Starting a project with the teams of an earlier one.
import calls { Edit }
import tasks
import test_tabs { css }
import server/scenarios
import ./classroom { Classroom, published_with_ann }
import ./main { play }
import ./people { invited }
import ./classes
import ./pairs
import ./projects
import ./roster
import ./screens { open_board, open_project_as, shown_teams, swap_as_suggested }
import ./teams

with scenarios

test "the new project has the same teams and no answers, and can be published at once"
    with test_tabs {
  play(() => {
    (volcanoes, ann) = published_with_ann()
    before = volcanoes.board()
    maps = volcanoes.next_project("Maps")
    tab = open_board(maps)
    expect shown_teams(tab) == "Ann Ben Cy | Dee Eve Flo"
    expect tab.texts(css(".team .end")) == ["3 of 3", "3 of 3"]
    expect maps.board().stage is :choosing and tab.is_visible("Choices (0 of 6 answered)")
    expect tab.texts(css(".progress dd")) == ["6 of 6", "0", "0", "0", "6"]
    expect volcanoes.board() == before

    maps.publish()
    expect open_project_as(maps, ann).texts(css(".portraits .name")) == ["Ben", "Cy"]
  })
}

test "students choose afresh, and work on the new project leaves the earlier one alone"
    with test_tabs {
  play(() => {
    (volcanoes, ann) = published_with_ann()
    before = volcanoes.board()
    maps = volcanoes.next_project("Maps")
    ballot = open_project_as(maps, ann)
    expect ballot.is_visible("0 of 3 picked") and ballot.count(css(".portraits")) == 0
    for step in ["Dee", "Save my choices"] { ballot.click(step) }

    tab = open_board(maps)
    expect tab.texts(css(".case h3")) == ["Ann"]
    tab.click("Show all 4 swaps")
    expect tab.texts(css(".swap b"))
      == ["Swap Ann and Eve", "Swap Ann and Flo", "Swap Dee and Ben", "Swap Dee and Cy"]
    swap_as_suggested(tab, "Swap Ann and Eve")
    expect maps.teams() == "Ben Cy Eve | Ann Dee Flo" and volcanoes.board() == before

    as_left = maps.board()
    volcanoes.teacher.send(volcanoes.deleting())
    scenarios.kill()
    scenarios.start([])
    expect maps.board() == as_left
  })
}

test "work on the earlier project leaves the new one alone" {
  play(() => {
    (volcanoes, _) = published_with_ann()
    (teacher, id) = (volcanoes.teacher, volcanoes.project_id)
    maps = volcanoes.next_project("Maps")
    before = maps.board()
    teacher.send(Server.teams.unpublish(id))
    teacher.send(Server.teams.set_choosing(id, true))
    volcanoes.write_down("Ben: Flo")
    volcanoes.resize([2, 4])
    _ = teacher.send(Server.projects.rename(id, Edit.of("Volcanoes", "Lava")))
    expect maps.board() == before
  })
}

test "students who were added since wait to be placed, and the sizes don't grow" with test_tabs {
  play(() => {
    (volcanoes, _) = published_with_ann()
    volcanoes.remove("Cy")
    volcanoes.teacher.send(Server.roster.add(volcanoes.class_id, "Gus\nHal"))
    tab = open_board(volcanoes.next_project("Maps"))
    expect shown_teams(tab) == "Ann Ben | Dee Eve Flo"
    expect tab.texts(css(".team .end")) == ["2 of 3", "3 of 3"]
    expect tab.texts(css(".tray .name")) == ["Gus", "Hal"]
    expect tab.screen().contains("The teams are 1 place short.")
  })
}

test "one of a pair that shared a team waits, and the board says why" with test_tabs {
  play(() => {
    (volcanoes, _) = published_with_ann()
    volcanoes.keep_apart("Ann Ben, Cy Dee")
    before = volcanoes.board()
    tab = open_board(volcanoes.next_project("Maps"))
    expect shown_teams(tab) == "Ann Cy | Dee Eve Flo" and tab.texts(css(".tray .name")) == ["Ben"]
    expect tab.texts(css(".rivals span")) == ["Ann · Team 1", "That rules out Team 1."]
    expect tab.count(css(".clashes")) == 0 and volcanoes.board() == before

    volcanoes.allow_together("Ann", "Ben")
    expect volcanoes.next_project("Rivers").teams() == "Ann Ben Cy | Dee Eve Flo"
  })
}

test "a project that's deleted, another class's or another teacher's is refused like any unknown one" {
  play(() => {
    (room, (omar, _)) = (Classroom(), invited("omar", :teacher))
    deleted = room.another_project("Old")
    room.teacher.send(deleted.deleting())
    elsewhere = [copy room.teacher, copy omar].map(teacher => {
      teacher.send(Server.projects.create(teacher.send(Server.classes.create("9A")), "Rivers", 3))
    })

    before = room.teacher.send(Server.classes.list())
    for id in elsewhere + [copy deleted.project_id, "unknown"] {
      expect room.teacher.send(Server.projects.create_from(room.class_id, id, "Maps")) fails e
        and e.kind is :not_found
        and e.message == "That project is gone, or isn't one of this class's."
    }

    for id in [copy room.project_id, "unknown"] {
      expect omar.send(Server.projects.create_from(room.class_id, id, "Maps")) fails e
        and e.message == "That class doesn't exist, or isn't yours."
    }

    expect room.teacher.send(Server.classes.list()) == before
  })
}

type Meanwhile = deletion | new_pair | removal

test "a project that's started during another change sees all of that change, or none of it" {
  meanwhile = each(Meanwhile.deletion, Meanwhile.new_pair, Meanwhile.removal)
  play(() => {
    room = Classroom()
    room.arrange("Ann Ben Cy | Dee Eve Flo")
    (teacher, class_id) = (room.teacher, room.class_id)
    creating = Server.projects.create_from(class_id, room.project_id, "Maps")
    (deleting, removing) = (room.deleting(), room.removing("Ben"))
    pairing = Server.pairs.add(class_id, room.id("Ann"), room.id("Ben"))

    // The first says whether Maps was created, and the second whether the pair shared a team in it.
    told = simulate(only: [], () => tasks.map_index(2, i => {
      if i == 0 { return teacher.post_call(creating).status() == 200 }
      match meanwhile {
        :deletion => teacher.send(deleting)
        :removal => teacher.send(removing)
        :new_pair => return teacher.send(pairing).any(clash => clash.title == "Maps")
      }

      false
    }))

    maps = teacher.send(Server.classes.one(class_id)).projects.first_where(it => it.title == "Maps")
    expect told[0] == (maps is not none) and (told[0] or meanwhile is :deletion)
    if maps is some(started) {
      has_ben = meanwhile is :deletion or told[1]
      expect Classroom { ..room, project_id: started.id }.teams()
        == if has_ben { "Ann Ben Cy | Dee Eve Flo" } else { "Ann Cy | Dee Eve Flo" }
    }
  })
}
