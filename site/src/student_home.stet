// The classes that a student has joined, and the form that joins one.
import ../../src/enrollment { JoinedClass }
import ../../src/my_projects { MyProject }

pub view StudentHome(joined: List<JoinedClass>) {
  <div class="student-page stack">
    if joined.is_empty() {
      <h1>"Join your class"</h1>
      <div class="card stack">
        <p>"Your teacher has a code that's just for you. Enter it here."</p>
        <JoinClassForm/>
      </div>
    } else {
      <h1>"Your projects"</h1>
      for class in joined { <JoinedClassSection joined={class}/> }
      <section><h2>"Join another class"</h2><JoinClassForm/></section>
    }
  </div>
}

pub view JoinedClassSection(joined: JoinedClass) {
  <section class="joined-class">
    <hgroup>
      <h2>{joined.name}</h2>
      <p>"Taught by {joined.teacher}. You're on the list as {joined.my_name}."</p>
    </hgroup>
    if joined.projects.is_empty() {
      <p class="empty">"You're in. When your teacher starts a project, it will be here."</p>
    }
    for project in joined.projects { <ProjectCard project={project}/> }
  </section>
}

// This doesn't show who was named, since a neighbor may be looking at the screen.
view ProjectCard(project: MyProject) {
  match project.standing {
    :choosing(ballot) if ballot.answer is :missing => <Card
      project={project}
      link="Name your friends"
      is_urgent={true}
    >
      "Who would you like to work with?"
    </Card>
    :choosing(ballot) if ballot.answer is :friends_left => <Card
      project={project}
      link="Name your friends again"
      is_urgent={true}
    >
      "The friends you named have left the class."
    </Card>
    :choosing(ballot) if ballot.answer is :written_down => <Card
      project={project}
      link="Give your own answer"
    >
      "Your teacher has written down an answer for you."
    </Card>
    :choosing(_) => <Card project={project} link="Change your answer">
      "You've answered. The teams aren't ready yet."
    </Card>
    :waiting(:written_down, _) => <Card project={project} link="See more">
      "Your teacher has written down an answer for you, and is making the teams."
    </Card>
    :waiting(_, _) => <Card project={project} link="See your answer">
      "Your teacher is making the teams."
    </Card>
    :teamed(_) => <Card project={project} link="See your team" is_urgent={true}>
      "The teams are ready!"
    </Card>
    :added_late => <Card project={project} link="See why">"You don't have a team yet."</Card>
  }
}

view Card(project: MyProject, link: Str, is_urgent: Bool = false, children: view()) {
  <article class="card row project-card">
    <hgroup><h3>{project.title}</h3><p>children()</p></hgroup>
    <a
      class="button end"
      class.primary={is_urgent}
      href="/my/{project.id}"
      aria-label="{link} for {project.title}"
    >
      {link}
    </a>
  </article>
}

view JoinClassForm() {
  <form
    class="row short-form"
    data-never-store=""
    on.submit={
      await Server.enrollment.join(form)
      form.reset()
    }
  >
    <div>
      <input
        name="code"
        class="join-code"
        aria-label="Your code"
        placeholder="ABCDE-23456"
        required
        autocomplete="off"
        autocapitalize="characters"
      />
    </div>
    <button>"Join class"</button>
  </form>
}
