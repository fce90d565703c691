// A class's projects as its teacher sees them, and the form that starts one.
import icons { Icon }
import router
import widgets/dialog
import ../../src/projects { ProjectSummary }
import ../../src/state { Stage }
import ./layout { DialogButtons, Field }

pub view ProjectSection(class_id: Text, listed: List<ProjectSummary>, has_students: Bool) {
  var is_creating = false

  <section>
    <header>
      <h2>"Projects"</h2>
      <button class.primary={has_students} on.click={@is_creating = true}>
        <Icon name={icons.plus}/>"New project"
      </button>
    </header>
    if listed.is_empty() {
      <p class="empty">
        "Start a project, and your students can name who they'd like to work with."
      </p>
    } else {
      <ProjectList listed={listed}/>
    }
  </section>
  if @is_creating {
    <NewProjectDialog class_id={class_id} listed={listed} on.close={@is_creating = false}/>
  }
}

pub view ProjectList(listed: List<ProjectSummary>) {
  <ul class="list projects">
    for project in listed {
      <li>
        <div>
          <a class="name" href="/projects/{project.id}">{project.title}</a>
          <small>"{project.answered} answered · {project.placed} placed"</small>
        </div>
        <StageBadge stage={project.stage}/>
      </li>
    }
  </ul>
}

pub view StageBadge(stage: Stage) {
  match stage {
    :choosing => <span class="badge primary">"Choosing is open"</span>
    :closed => <span class="badge">"Choosing is closed"</span>
    :published => <span class="badge success">"Published"</span>
  }
}

view NewProjectDialog(class_id: Text, listed: List<ProjectSummary>, on.close) {
  // The project whose teams to take. If it's deleted meanwhile it stays chosen, so that the teacher
  // is refused, and isn't given empty teams instead.
  var earlier: ProjectSummary? = none
  live offered = if @earlier is some(chosen) and not listed.any(it => it.id == chosen.id) {
    listed + [chosen]
  } else {
    listed
  }

  <dialog.Dialog aria-label="Start a project" on.close={on.close()}>
    <form
      on.submit={
        id = if @earlier is some(chosen) {
          await Server.projects.create_from(class_id, chosen.id, form)
        } else {
          await Server.projects.create(class_id, form)
        }

        router.push("/projects/{id}")
      }
    >
      <h2>"Start a project"</h2>
      <Field label="Project name" name="title" placeholder="Bridge building" required autofocus/>
      if not @offered.is_empty() {
        <label>
          "Start with"
          <select
            value={@earlier?.id else ""}
            on.change={@earlier = @offered.first_where(it => it.id == value)}
          >
            <option value="">"Empty teams"</option>
            for project in @offered {
              <option value={project.id}>"The teams of {project.title}"</option>
            }
          </select>
        </label>
      }
      if @earlier is none {
        <Field
          label="Students in a team"
          name="team_size"
          type="number"
          min="1"
          value="4"
          required
        />
        <p class="muted">
          "If the class doesn't divide evenly, the teams are made as even as they can be. You can change the sizes later."
        </p>
      } else {
        <p class="muted">
          "Students start in the teams that they have there, and name their friends afresh. If two who are kept apart share a team, one of them waits to be placed."
        </p>
      }
      <DialogButtons accept="Create project" on.cancel={on.close()}/>
    </form>
  </dialog.Dialog>
}
