// The menu that renames or deletes a class or a project.
import calls { Edit }
import icons { Icon }
import widgets/menus
import ../../src/state { Name }
import ./rename_dialog { RenameDialog }

pub view ManageMenu(id: Text, name: Name, on.rename: Edit<Name>, on.delete) {
  var is_renaming = false

  <menus.Menu class="icon ghost" aria-label="Change {name}">
    view label() { <Icon name={icons.ellipsis}/> }
    <menus.MenuItem on.click={@is_renaming = true}>"Rename"</menus.MenuItem>
    <menus.MenuItem on.click={on.delete()}>"Delete"</menus.MenuItem>
  </menus.Menu>
  if @is_renaming {
    <RenameDialog
      id={id}
      name={name}
      on.save={await on.rename(value)}
      on.close={@is_renaming = false}
    />
  }
}
