// One project, as its teacher sees it.
import calls { Seen }
import router
import widgets/dialog
import widgets/tabs
import ../../share/apart
import ../../src/projects { ProjectSummary }
import ../../src/teams { Board }
import ./choices_table { ChoicesTable }
import ./layout { Heading, Shell }
import ./manage_menu { ManageMenu }
import ./onlookers
import ./pair_alerts { ClashList }
import ./pair_refusals { PairRefusal }
import ./publishing { PublishedTeams, StageButtons }
import ./team_board { TeamBoard }
import ./undoable { UndoOffer }

type Part = teams | choices

view ProjectScreen(id: Text, edit show: Part = :teams) at "/projects/{id}" in Shell {
  live saved = await Server.teams.board(id)

  // A move shows at once, and goes back by itself if the server refuses it. One that brings a
  // pair together waits for the server, so that no clash flashes by.
  live board = {
    var shown = copy @saved
    for call in Server.teams.place.pending {
      if call.args.id == id {
        moved = shown.plan.moved(call.args.student_id, call.args.team)
        if apart.brought_together(shown.plan, moved, shown.pairs).is_empty() { shown.plan = moved }
      }
    }

    shown
  }

  live cover = onlookers.cover(id, @saved.stage is :published)

  <header class="project-header">
    <Heading
      title={@board.title}
      parent={@board.class_name}
      parent_address="/classes/{@board.class_id}"
    />
    <div class="row screen-only">
      if not @cover.is_on {
        <StageButtons board={@board} on.unpublish={@cover.lift()}/>
      }
      <ManageMenu
        id={id}
        name={@board.title}
        on.rename={await Server.projects.rename(id, value)}
        on.delete={delete(@board)}
      />
    </div>
  </header>
  if @board.stage is :published {
    <PublishedTeams board={@board}/>
  } else if @cover.is_on {
    <div class="empty">
      <p>"These teams are no longer published."</p>
      <button on.click={@cover.lift()}>"Show the board, with everyone's choices"</button>
    </div>
  } else if @board.students.is_empty() {
    <p class="empty"><a href="/classes/{@board.class_id}">"Add students to the class first."</a></p>
  } else {
    <ClashList board={@board}/>
    <tabs.Tabs
      id="project"
      aria-label="Project"
      items={Part.all}
      selected={@show}
      on.select={@show = value}
    >
      view label(item) {
        match item {
          :teams => "Teams"
          :choices => "Choices ({@board.choices.size} of {@board.students.size} answered)"
        }
      }
    </tabs.Tabs>
    <tabs.Panel id="project" class="stack">
      match @show {
        :teams => <TeamBoard board={@board}/>
        :choices => <ChoicesTable board={@board}/>
      }
    </tabs.Panel>
    <PairRefusal project_id={id}/>
  }
  <UndoOffer project_id={id}/>
}

action delete(board: Board) {
  skip if running

  Board { id, title, stage, class_id, .. } = board
  detail = "Its choices and teams will be erased for good."
  if await dialog.confirm(
    "Delete {title}?",
    detail: detail,
    accept: "Delete project",
    is_destructive: true,
  ) {
    (answered, placed) = (board.choices.size, board.plan.placed.size)

    // allow(unchecked-edit): It's the value that the teacher was asked about.
    await Server.projects.delete(Seen.of(ProjectSummary { id, title, stage, answered, placed }))
    router.replace("/classes/{class_id}")
  }
}
