// The form on which a student names their friends.
import editing { Draft }
import icons { Icon }
import router
import widgets/toasts
import ../../share/friends { max_friends }
import ../../src/choices
import ../../src/my_projects { Ballot }
import ./layout { Face }
import ./leavers { DropLeavers }

pub view FriendPicker(project_id: Text, ballot: Ballot) {
  var draft = Draft.of(ballot.answer.ticked())
  live picked = @draft.map(part => part.text())

  <DropLeavers draft={edit @draft} class_ids={ballot.classmates.map(it => copy it.id)}/>

  // School computers are shared, so an unfinished answer isn't kept on the device.
  <form
    edits={edit @draft}
    key={project_id}
    data-never-store=""
    on.submit={
      await Server.choices.save_mine(project_id, form)
      toasts.show("Your answer is saved.", kind: :success)
      router.push("/")
    }
  >
    <hgroup>
      <h2>"Who would you like to work with?"</h2>
      <p>"Pick up to three. Your teacher will try to put you with at least one of them."</p>
    </hgroup>
    if ballot.answer is :written_down {
      <p class="alert">
        "Your teacher has written down an answer for you. If you save your own, it replaces that one."
      </p>
    } else if ballot.answer is :friends_left {
      <p class="alert">"The friends you named have left the class. Please choose again."</p>
    }
    <p class="private">
      <Icon name={icons.lock}/>"Only you and your teacher can see who you pick."
    </p>
    <div class="tiles" role="group" aria-label="Classmates">
      for classmate in ballot.classmates {
        <label class="tile">
          <Face name={classmate.name}/>
          <span class="name">{classmate.name}</span>
          <input
            type="checkbox"
            checked={edit @draft}
            value={classmate.id}
            disabled={@picked.size >= max_friends and not @picked.has(classmate.id)}
          />
        </label>
      }
    </div>
    <div class="row save-bar">
      <p role="status">"{@picked.size} of {max_friends} picked"</p>
      if @picked.size == max_friends {
        <small class="wide-only">"Untick someone to pick another."</small>
      }
      <button class="primary end">
        if @picked.is_empty() { "I'm happy with anyone" } else { "Save my choices" }
      </button>
    </div>
  </form>
}
