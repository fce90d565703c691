// Refusals that name a pair. An ordinary notice can outlast the board, on a screen that the class
// sees, so these are drawn with the board alone.
import calls { CallError }
import router
import widgets/dialog
import widgets/toasts
import ../../share/apart

var unread = Map<Text, Text>()  // by project

// Any other refusal is passed on. Catch it in an action at the top of a file, since a refusal whose
// view has gone gets an ordinary notice too.
pub fn tell(project_id: Str, refusal: CallError) {
  if refusal.code != apart.refusal_code { fail refusal }

  @unread[project_id] = refusal.message
  if not router.segments().has(project_id) {
    toasts.show("That change wasn't made. Open its project to see why.", kind: :error)
  }
}

pub view PairRefusal(project_id: Text) {
  fn dismiss() { _ = @unread.swap_remove(project_id) }

  if @unread.get(project_id) is some(message) {
    <dialog.Dialog class="refusal" aria-label="Nothing was changed" on.close={dismiss()}>
      <form on.submit={dismiss()}>
        <h2>"Nothing was changed"</h2>
        <p class="name">{message}</p>
        <footer><button class="primary">"OK"</button></footer>
      </form>
    </dialog.Dialog>
  }
}
