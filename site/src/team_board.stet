// Where the teacher places students one at a time, by a button or by dragging.
import icons { Icon }
import extra/sortable
import widgets/toasts
import ../../src/teams { Board, Member }
import ./board_facts {
  find, friends_of, has_named, members, names, ruled_out, situation, team_name, who_is,
}
import ./board_toolbar { BoardToolbar }
import ./pair_refusals
import ./spotlight { Spotlight }
import ./student_chip { StudentChip }
import ./suggestions { StrandedList }

pub view TeamBoard(board: Board) {
  var selected: Text? = none
  live unplaced = who_is(board, :unplaced)
  live team_count = board.plan.sizes.size

  // The student whom the teams' buttons would place.
  live current = find(board, @selected else "") else @unplaced.first()
  live barred = ruled_out(board, @current?.id else "")

  // There's a list for each team, and then one of those who are still to be placed.
  live lists = List.filled_by(@team_count, team => members(board, team)) + [@unplaced]
  live dragging = sortable.board(
    @lists,
    student => student.id,
    student => student.name,
    on.move: place(value.id, if value.to.list < @team_count { value.to.list } else { none }),
  )

  fn place(student: Text, team: Int?) {
    if board.plan.team_of(student) == team { return }
    if team is some(target) and not board.plan.has_room(target) {
      return toasts.show("{team_name(target)} is full. Take someone out of it first.")
    }

    save_placing(board.id, student, team)
    @selected = none
  }

  <BoardToolbar board={board}/>
  <div class="workspace">
    <div class="stack placing">
      <Spotlight
        board={board}
        student={@current}
        on.take_out={place(value, none)}
        on.done={@selected = none}
      />
      <div class="lists" class.all-placed={@unplaced.is_empty()}>
        <div class="tray">
          <h2>"To place"</h2>
          <sortable.Column board={@dragging} index={@team_count} label="To place">
            view row(student) {
              <StudentChip
                board={board}
                student={student}
                current={@current}
                on.pick={@selected = student.id}
              />
            }
          </sortable.Column>
        </div>
        <div class="teams">
          for team, size in board.plan.sizes key team {
            <article class="team">
              <div class="row">
                <h2>{team_name(team)}</h2>
                <small class="end">"{board.plan.head_count(team)} of {size}"</small>
              </div>
              <sortable.Column board={@dragging} index={team} label={team_name(team)}>
                view row(student) {
                  <StudentChip
                    board={board}
                    student={student}
                    current={@current}
                    on.pick={@selected = student.id}
                  />
                }
              </sortable.Column>
              if @current is some(student)
                  and board.plan.has_room(team)
                  and board.plan.team_of(student.id) != team {
                <PlaceButton
                  board={board}
                  student={student}
                  team={team}
                  is_ruled_out={@barred.has(team)}
                  on.click={place(student.id, team)}
                />
              }
            </article>
          }
        </div>
      </div>
    </div>
    <StrandedList board={board}/>
  </div>
}

// Queuing makes every press count, and other students' placings needn't wait to show.
action save_placing(project_id: Text, student: Text, team: Int?) {
  queue if running for student

  await Server.teams.place(project_id, student, team) catch refusal {
    pair_refusals.tell(project_id, refusal)
  }
}

// Says what placing the student here would do for them, and for those who are here already. A
// team that's ruled out keeps its button, since the server has the last word on that.
view PlaceButton(board: Board, student: Member, team: Int, is_ruled_out: Bool, ...button) {
  live friends = friends_of(board, student.id).filter(it => board.plan.team_of(it.id) == team)
  live helped = members(board, team)
    .filter(it => situation(board, it.id) is :stranded and has_named(board, it.id, student.id))

  <button
    class="plain place"
    class.good={not is_ruled_out and (not @friends.is_empty() or not @helped.is_empty())}
    class.ruled-out={is_ruled_out}
    aria-label="Place {student.name} in {team_name(team)}"
    aria-describedby="hints-{team}"
    ...
  >
    if is_ruled_out {
      <span class="person" id="hints-{team}"><Icon name={icons.ban}/>"Ruled out"</span>
    } else {
      <span class="person"><Icon name={icons.plus}/>"Place here"</span>
      <span class="hints" id="hints-{team}">
        if not @friends.is_empty() { <small>"With {names(@friends)}"</small> }
        if not @helped.is_empty() { <small>"Helps {names(@helped)}"</small> }
      </span>
    }
  </button>
}
