// One project, as a student sees it.
import icons { Icon }
import ../../share/friends { Answer }
import ../../src/my_projects { Classmate }
import ./friend_picker { FriendPicker }
import ./layout { Face, Heading, Shell }
import ./onlookers

view MyProjectScreen(id: Text) at "/my/{id}" in Shell {
  live project = await Server.my_projects.one(id)
  live cover = onlookers.cover(id, @project.standing is :teamed(_))

  <div class="student-page stack">
    <Heading title={@project.title} parent="Your projects" parent_address="/"/>
    if @cover.is_on {
      <BeingChanged on.ask={@cover.lift()}/>
    } else {
      match @project.standing {
        :choosing(ballot) => <FriendPicker project_id={id} ballot={ballot}/>
        :waiting(answer, friends) => <Waiting answer={answer} friends={friends}/>
        :teamed(teammates) => <MyTeam teammates={teammates}/>
        :added_late => <p class="empty">
          "These teams were made before you came. Ask your teacher to add you to one."
        </p>
      }
    }
  </div>
}

// This is given nothing of the answer, so it can't even show whether there is one.
view BeingChanged(on.ask) {
  <div class="card stack outcome">
    <Icon name={icons.hourglass} class="emblem"/>
    <h2>"The teams are being changed"</h2>
    <p class="muted">"Your team will be here once it's ready."</p>
    <div><button on.click={on.ask()}>"See your answer"</button></div>
  </div>
}

view Waiting(answer: Answer, friends: List<Classmate>) {
  <div class="card stack outcome">
    <Icon name={icons.hourglass} class="emblem"/>
    <h2>"Your teacher is making the teams"</h2>
    if answer is :written_down {
      <p class="muted">"Choosing has closed. Your teacher has written down an answer for you."</p>
    } else if answer is :friends_left {
      <p class="muted">"Choosing has closed. The friends you named have left the class."</p>
    } else if friends.is_empty() {
      <p class="muted">"Choosing has closed. You didn't name anyone."</p>
    } else {
      <p class="muted">"Choosing has closed. You named:"</p>
      <Portraits people={friends}/>
    }
  </div>
}

view MyTeam(teammates: List<Classmate>) {
  <div class="card stack outcome">
    <Icon name={icons.party_popper} class="emblem"/>
    if teammates.is_empty() {
      <h2>"You're working on your own this time"</h2>
    } else {
      <h2>"You're working with"</h2>
      <Portraits people={teammates}/>
    }
  </div>
}

view Portraits(people: List<Classmate>) {
  <ul class="portraits">
    for person in people {
      <li><Face name={person.name}/><span class="name">{person.name}</span></li>
    }
  </ul>
}
