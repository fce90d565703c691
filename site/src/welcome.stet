// What a visitor sees.
import avatar { Avatar }
import icons { Icon }
import ./sign_in { SignInForm }

pub view Welcome() {
  <main class="welcome">
    <div class="stack">
      <div class="pair" aria-hidden="true">
        <Avatar name="Maya Okafor" class="face"/>
        <Icon name={icons.heart} class="heart"/>
        <Avatar name="Theo Lindgren" class="face"/>
      </div>
      <h1>"One Friend on My Team"</h1>
      <p class="lead">"Mix the class into new teams, and give everyone someone they asked for."</p>
      <ul>
        <li><Icon name={icons.lock}/>"Students privately name up to three classmates."</li>
        <li>
          <Icon name={icons.arrow_left_right}/>
          "The teacher sees who needs a friend, and which swaps would help."
        </li>
        <li><Icon name={icons.users}/>"Students see their teammates, and never who named whom."</li>
      </ul>
    </div>
    <SignInForm/>
  </main>
}
