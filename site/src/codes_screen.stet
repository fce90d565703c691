// Slips to print and cut out, one for each student who hasn't joined.
import browser { window }
import icons { Icon }
import ../../src/classes
import ../../src/roster
import ./layout { Heading, Shell }

view CodesScreen(id: Text) at "/classes/{id}/codes" in Shell {
  live class = await Server.classes.one(id)
  live students = await Server.roster.list(id)
  var site = ""

  task read_address { @site = window.location.host }

  <header class="screen-only">
    <Heading title="Codes to hand out" parent={@class.name} parent_address="/classes/{id}"/>
    <button class="primary" on.click={Window.print()}><Icon name={icons.printer}/>"Print"</button>
  </header>
  if @students.all(student => student.code is none) {
    <p class="empty">"Nobody is waiting for a code."</p>
  } else {
    <p class="muted screen-only">
      "Give each slip only to its student. Whoever uses a code first joins under that name."
    </p>
  }
  <ul class="slips">
    for student in @students {
      code = student.code else continue
      <li>
        <small>{@class.name}</small>
        <b class="name">{student.name}</b>
        <span class="join-code">{code}</span>
        <small>"Sign in at {@site} and enter this code. Keep it to yourself."</small>
      </li>
    }
  </ul>
}
