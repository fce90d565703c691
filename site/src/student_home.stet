// The classes that a student has joined, and the form that joins one.
import ../../src/enrollment { JoinedClass }

pub view StudentHome(joined: List<JoinedClass>) {
  <div class="student-page stack">
    if joined.is_empty() {
      <h1>"Join your class"</h1>
      <div class="card stack">
        <p>"Your teacher has a code that's just for you. Enter it here."</p>
        <JoinClassForm/>
      </div>
    } else {
      <h1>"Your projects"</h1>
      for class in joined { <JoinedClassSection joined={class}/> }
      <section><h2>"Join another class"</h2><JoinClassForm/></section>
    }
  </div>
}

pub view JoinedClassSection(joined: JoinedClass) {
  <section class="joined-class">
    <hgroup>
      <h2>{joined.name}</h2>
      <p>"Taught by {joined.teacher}. You're on the list as {joined.my_name}."</p>
    </hgroup>
  </section>
}

view JoinClassForm() {
  <form
    class="row short-form"
    data-never-store=""
    on.submit={
      await Server.enrollment.join(form)
      form.reset()
    }
  >
    <div>
      <input
        name="code"
        class="join-code"
        aria-label="Your code"
        placeholder="ABCDE-23456"
        required
        autocomplete="off"
        autocapitalize="characters"
      />
    </div>
    <button>"Join class"</button>
  </form>
}
