// A classmate may leave while a form has them picked.
import editing { Draft }
import ../../share/friends { Friends }

// The form then has nothing left to unpick them by, so this takes them out of its draft. It draws
// nothing.
pub view DropLeavers(edit draft: Draft<Friends>, class_ids: List<Text>) {
  task drop {
    restart on class_ids

    // The draft has to follow the saved answer first, or this would count as a conflicting edit.
    await next_draw()
    @draft.retain(part => class_ids.has(part.text()))
  }
}
