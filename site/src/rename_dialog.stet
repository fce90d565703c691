// A dialog that renames a student, a project or a class.
import calls { Edit }
import editing { Draft }
import widgets/dialog
import ../../src/state { Name }
import ./layout { DialogButtons, Field }

pub view RenameDialog(id: Text, name: Name, on.save: Edit<Name>, on.close) {
  var draft = Draft.of(name)

  <dialog.Dialog aria-label="Rename {name}" on.close={on.close()}>
    <form
      edits={edit @draft}
      key={id}
      on.submit={
        await on.save(form)
        on.close()
      }
    >
      <h2>"Rename {name}"</h2>
      <Field label="New name" value={edit @draft} required autofocus/>
      <DialogButtons accept="Save" on.cancel={on.close()}/>
    </form>
  </dialog.Dialog>
}
