// A teacher's classes, and the form that starts one.
import icons { Icon }
import router
import widgets/dialog
import ../../src/classes { ClassSummary }
import ../../src/sample
import ./layout { DialogButtons, Field }
import ./project_list { ProjectList }

pub view TeacherHome() {
  live taught = Server.classes.list()
  var is_creating = false

  <header>
    <h1>"Your classes"</h1>
    <button
      class="ghost"
      on.click={
        id = await Server.sample.add_class()
        router.push("/projects/{id}")
      }
    >
      "Try a sample class"
    </button>
    <button class="primary" on.click={@is_creating = true}>
      <Icon name={icons.plus}/>"New class"
    </button>
  </header>
  if @is_creating { <NewClassDialog on.close={@is_creating = false}/> }
  if @taught is some(taught) {
    if taught.is_empty() {
      <div class="empty">
        <Icon name={icons.school}/>
        <p>"Start a class and paste in your class list. Each student gets a code to join with."</p>
      </div>
    }
    <div class="cards">
      for summary in taught { <ClassCard summary={summary}/> }
    </div>
  }
}

view ClassCard(summary: ClassSummary) {
  <article class="card stack class-card">
    <hgroup>
      <h2><a href="/classes/{summary.id}">{summary.name}</a></h2>
      <p>{summary.student_count.with_noun("student", "students")}</p>
    </hgroup>
    if summary.projects.is_empty() {
      <p class="muted">"No projects yet."</p>
    } else {
      <ProjectList listed={summary.projects}/>
    }
  </article>
}

view NewClassDialog(on.close) {
  <dialog.Dialog aria-label="Start a class" on.close={on.close()}>
    <form
      on.submit={
        id = await Server.classes.create(form)
        router.push("/classes/{id}")
      }
    >
      <h2>"Start a class"</h2>
      <Field label="Class name" name="name" placeholder="8B Science" required autofocus/>
      <DialogButtons accept="Create class" on.cancel={on.close()}/>
    </form>
  </dialog.Dialog>
}
