import server/scenarios
import ./main { play }
import ./people { invited }
import ./teams

test "the sample class comes with answers and empty teams, and can be added twice" with scenarios {
  play(() => {
    (tess, _) = invited("tess", :teacher)
    _ = tess.send(Server.sample.add_class())
    board = tess.send(Server.teams.board(tess.send(Server.sample.add_class())))
    expect board.choices.size == 25 and board.plan == Plan { sizes: [5, 5, 5, 5, 5] }

    named_by_ben = board.students.filter(it => board.choices[board.students[1].id].has(it.id))
    expect named_by_ben.map(it => copy it.name) == ["Diego Alvarez", "Liam Walsh"]
  })
}
