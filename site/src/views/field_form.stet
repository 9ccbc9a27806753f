import widgets/dialog
import widgets/toasts
import ../field { Field }
import ../state/edits

// Edits one of the writer's own fields, or adds one if `field` is none.
pub view FieldForm(field: Field?, on.close) {
  var name: Text = field?.name else ""
  var usual: Text = field?.usual else ""
  var problem = ""
  live title = if field is none { "New field" } else { "Edit field" }

  fn save() {
    (edited, typed_name, typed_usual) = (copy field, copy @name, Text(@usual.trim()))
    edits.change(it => {
      if edited is some(opened) {
        it.fields.check_unchanged(opened)
        it.rename_field(opened.source, typed_name)
        it.fields.set_usual(opened.source, typed_usual)
      } else {
        _ = it.fields.add(typed_name, usual: typed_usual)
      }
    }) catch e {
      @problem = e.reason
      return
    }

    on.close()
  }

  fn remove(removed: Field) {
    edits.change(it => {
      it.fields.check_unchanged(removed)
      it.remove_field(removed.source)
    }) catch e {
      @problem = e.reason
      return
    }

    toasts.show("{removed.name} was removed. Undo brings it back.")
    on.close()
  }

  <dialog.AlertDialog aria-label={@title} on.close={on.close()}>
    <form on.submit={save()} on.input={@problem = ""}>
      <h2>{@title}</h2>
      <label>"Name" <input lang="pt-BR" value={edit @name}/></label>
      <label>
        "Usual value"
        <input aria-label="Usual value" lang="pt-BR" value={edit @usual}/>
        <small>"If you give one, it's filled in wherever a neighborhood's own is blank."</small>
      </label>
      if not @problem.is_empty() { <p class="danger" role="alert">{@problem}</p> }
      <footer>
        if field is some(existing) {
          <button type="button" class="ghost danger" on.click={remove(existing)}>"Remove"</button>
        }
        <button type="button" on.click={on.close()}>"Cancel"</button>
        <button class="primary">"Save"</button>
      </footer>
    </form>
  </dialog.AlertDialog>
}
