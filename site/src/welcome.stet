// What a visitor sees.
import avatar { Avatar }
import icons { Icon }
import ./sign_in { SignInForm }

pub view Welcome() {
  <main class="welcome">
    <div class="stack">
      <div class="faces" aria-hidden="true">
        <Avatar name="Maya Okafor" class="face"/>
        <Avatar name="Aisha Rahman" class="face"/>
        <Avatar name="Ben Carter" class="face"/>
        <Avatar name="Theo Lindgren" class="face"/>
      </div>
      <h1>"One Friend on My Team"</h1>
      <p class="lead">
        "Mix the class into new teams, and help everyone land with someone they asked for."
      </p>
      <ul>
        <li><Icon name={icons.lock}/>"Students privately name up to three classmates."</li>
        <li>
          <Icon name={icons.arrow_left_right}/>
          "The teacher sees who needs a friend, and which swaps help."
        </li>
        <li><Icon name={icons.users}/>"Students see their teammates, and never who named whom."</li>
      </ul>
    </div>
    <SignInForm/>
  </main>
}
