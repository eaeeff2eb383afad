// The menu that renames or removes a pupil or a family.
import editing { Draft }
import icons { Icon }
import widgets/menus
import ../../src/families
import ../../src/pupils
import ../../src/state { Name }
import ./parts { Field, FormButtons, TitledDialog }

pub type Named = pupil | family

pub view NameMenu(kind: Named, id: Str, name: Name, on.remove) {
  live title = if kind is :family { "the {name} family" } else { "{name}" }
  var is_renaming = false

  <menus.Menu class="ghost icon" aria-label="More for {@title}">
    view label() { <Icon name={icons.ellipsis}/> }
    <menus.MenuItem on.click={@is_renaming = true}>"Rename"</menus.MenuItem>
    <menus.MenuItem on.click={on.remove()}>"Remove {@title}"</menus.MenuItem>
  </menus.Menu>
  if @is_renaming {
    <NameEditor kind={kind} id={id} name={name} on.close={@is_renaming = false}/>
  }
}

view NameEditor(kind: Named, id: Str, name: Name, on.close) {
  var draft = Draft.of(name)

  <TitledDialog title="Rename the {kind.name}" on.close={on.close()}>
    <form
      edits={edit @draft}
      key={id}
      on.submit={
        if kind is :family {
          await Server.families.rename(id, form)
        } else {
          await Server.pupils.rename(id, form)
        }
        on.close()
      }
    >
      <Field label="Name" value={edit @draft} required autofocus/>
      <FormButtons submit="Save" on.cancel={on.close()}/>
    </form>
  </TitledDialog>
}
