// One project, as its teacher sees it.
import ../../src/teams { Board }
import ./layout { Heading, Shell }
import ./publishing { PublishedTeams, StageButtons }
import ./team_board { TeamBoard }

view ProjectScreen(id: Text) at "/projects/{id}" in Shell {
  live saved = await Server.teams.board(id)

  // A move shows at once, and goes back by itself if the server refuses it.
  live board = {
    var shown = copy @saved
    for call in Server.teams.place.pending {
      if call.args.id == id {
        shown.plan = shown.plan.moved(call.args.student_id, call.args.team)
      }
    }

    shown
  }

  <header>
    <Heading
      title={@board.title}
      parent={@board.class_name}
      parent_address="/classes/{@board.class_id}"
    />
    <div class="row screen-only"><StageButtons board={@board}/></div>
  </header>
  if @board.stage is :published {
    <PublishedTeams board={@board}/>
  } else if @board.students.is_empty() {
    <p class="empty"><a href="/classes/{@board.class_id}">"Add students to the class first."</a></p>
  } else {
    <TeamBoard board={@board}/>
  }
}
