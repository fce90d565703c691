// Closing the choosing, publishing the teams, and showing them once they're published.
import calls { Seen }
import icons { Icon }
import widgets/dialog
import ../../share/apart
import ../../src/teams { Board, Outcome }
import ./board_facts { count_unanswered, members, names, team_name, who_is }
import ./layout { Person }
import ./pair_refusals

pub view StageButtons(board: Board, on.unpublish) {
  live is_open =
    Server.teams.set_choosing.pending_for(board.id)?.is_open else (board.stage is :choosing)
  live can_publish = not board.students.is_empty()
    and board.plan.placed.size >= board.students.size
    and apart.clashes(board.plan, board.pairs).is_empty()

  fn unpublish() {
    detail = "Students won't see their teammates until you publish again, and this screen will show their choices."
    if await dialog.confirm("Unpublish these teams?", detail: detail, accept: "Unpublish teams") {
      await Server.teams.unpublish(board.id)
      await on.unpublish()
    }
  }

  if board.stage is :published {
    <button on.click={await unpublish()}>"Unpublish"</button>
    <button on.click={Window.print()}><Icon name={icons.printer}/>"Print"</button>
  } else {
    <label>
      <input
        type="checkbox"
        role="switch"
        checked={@is_open}
        on.change={Server.teams.set_choosing(board.id, checked)}
      />
      "Students can choose"
    </label>
    <button class="primary" disabled={not @can_publish} on.click={await publish(board)}>
      <Icon name={icons.send} class="wide-only"/>"Publish teams"
    </button>
  }
}

fn publish(board: Board) {
  stranded = who_is(board, :stranded)
  outcome = Outcome { plan: board.plan, stranded: stranded.map(student => copy student.id) }
  unanswered = count_unanswered(board)

  var detail = ""
  if not stranded.is_empty() {
    detail.add("{names(stranded)} will have none of their choices. ")
  }

  if unanswered > 0 {
    detail.add("{unanswered.with_noun("student hasn't", "students haven't")} answered. ")
  }

  detail.add("Each student will see only who their own teammates are.")

  if await dialog.confirm("Publish these teams?", detail: detail, accept: "Publish") {
    send_publish(board.id, outcome)
  }
}

action send_publish(project_id: Text, outcome: Outcome) {
  skip if running

  // allow(unchecked-edit): It's the outcome that the teacher was asked about.
  await Server.teams.publish(project_id, Seen.of(outcome)) catch refusal {
    pair_refusals.tell(project_id, refusal)
  }
}

// This shows nothing of anyone's choices, so the teacher can put it on the classroom's screen.
pub view PublishedTeams(board: Board) {
  live left_out = who_is(board, :unplaced)

  <p class="alert success screen-only">
    "Published. Each student can see their own teammates. This screen shows nobody's choices."
  </p>
  if not @left_out.is_empty() {
    <p class="alert warning screen-only">
      "Not in a team: {names(@left_out)}. Unpublish to place them."
    </p>
  }
  <div class="final-teams">
    for team, _ in board.plan.sizes if board.plan.head_count(team) > 0 key team {
      <article class="card stack team">
        <h2><span class="badge hue-{team % 6 + 1}">{team_name(team)}</span></h2>
        <ul>
          for student in members(board, team) {
            <li><Person name={student.name}/></li>
          }
        </ul>
      </article>
    }
  </div>
}
