// A class's projects as its teacher sees them, and the form that starts one.
import icons { Icon }
import router
import widgets/dialog
import ../../src/projects { ProjectSummary }
import ../../src/state { Stage }
import ./layout { DialogButtons, Field }

pub view ProjectSection(class_id: Text, listed: List<ProjectSummary>, has_students: Bool) {
  var is_creating = false

  <section>
    <header>
      <h2>"Projects"</h2>
      <button class.primary={has_students} on.click={@is_creating = true}>
        <Icon name={icons.plus}/>"New project"
      </button>
    </header>
    if listed.is_empty() {
      <p class="empty">
        "Start a project, and your students can name who they'd like to work with."
      </p>
    } else {
      <ProjectList listed={listed}/>
    }
  </section>
  if @is_creating {
    <NewProjectDialog class_id={class_id} on.close={@is_creating = false}/>
  }
}

pub view ProjectList(listed: List<ProjectSummary>) {
  <ul class="list projects">
    for project in listed {
      <li>
        <div>
          <a class="name" href="/projects/{project.id}">{project.title}</a>
          <small>"{project.answered} answered · {project.placed} placed"</small>
        </div>
        <StageBadge stage={project.stage}/>
      </li>
    }
  </ul>
}

pub view StageBadge(stage: Stage) {
  match stage {
    :choosing => <span class="badge primary">"Choosing is open"</span>
    :closed => <span class="badge">"Choosing is closed"</span>
    :published => <span class="badge success">"Published"</span>
  }
}

view NewProjectDialog(class_id: Text, on.close) {
  <dialog.Dialog aria-label="Start a project" on.close={on.close()}>
    <form
      on.submit={
        id = await Server.projects.create(class_id, form)
        router.push("/projects/{id}")
      }
    >
      <h2>"Start a project"</h2>
      <Field label="Project name" name="title" placeholder="Bridge building" required autofocus/>
      <Field label="Students in a team" name="team_size" type="number" min="1" value="4" required/>
      <p class="muted">
        "If the class doesn't divide evenly, the teams are made as even as they can be. You can change the sizes later."
      </p>
      <DialogButtons accept="Create project" on.cancel={on.close()}/>
    </form>
  </dialog.Dialog>
}
