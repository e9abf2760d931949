// Small views that several screens use.
import calls
import editing { Draft }
import icons { Icon }
import widgets/dialog
import ../../src/districts { Name }
import ./layout { Field }

// Names as a row of badges, or a warning if there are none.
pub view Badges(names: [Text], if_none: Str) {
  <span class="badges">
    for i, name in names key i { <span class="badge">{name}</span> }
    if names.is_empty() { <span class="badge warning">{if_none}</span> }
  </span>
}

pub view RowButtons(name: Str, on.edit, on.remove) {
  <span class="row-buttons">
    <button class="ghost icon" aria-label="Edit {name}" on.click={on.edit()}>
      <Icon name={icons.pencil}/>
    </button>
    <button class="ghost icon" aria-label="Remove {name}" on.click={await on.remove()}>
      <Icon name={icons.trash_2}/>
    </button>
  </span>
}

pub view FormButtons(save: Str = "Save", on.cancel) {
  <footer>
    <button class="primary">{save}</button>
    <button type="button" on.click={on.cancel()}>"Cancel"</button>
  </footer>
}

pub view AddNameForm(label: Str, on.add: Name) {
  // `form` finds each field by a parameter's name, which a handler's value doesn't have.
  fn add(name: Name) { await on.add(name) }

  <form
    class="row add-name"
    on.submit={
      await add(form)
      form.reset()
    }
  >
    <div>
      <input name="name" aria-label={label} placeholder={label} required autocomplete="off"/>
    </div>
    <button class="primary"><Icon name={icons.plus}/>"Add"</button>
  </form>
}

pub view RenameDialog(name: Name, on.rename: calls.Edit<Name>, on.close) {
  var draft = Draft.of(name)

  <dialog.Dialog aria-label="Rename {name}" on.close={on.close()}>
    <form
      edits={edit @draft}
      key={1}
      on.submit={
        await on.rename(form)
        on.close()
      }
    >
      <h2>"Rename {name}"</h2>
      <Field label="Name" value={edit @draft} required autofocus/>
      <FormButtons on.cancel={on.close()}/>
    </form>
  </dialog.Dialog>
}
