import widgets/dialog
import widgets/toasts
import ../neighborhood { Audience, Neighborhood }
import ../state/edits
import ../state/session

// Edits a neighborhood, or adds one if `place` is none.
pub view PlaceForm(place: Neighborhood?, on.close) {
  var name: Text = place?.name else ""
  var clinic: Text = place?.clinic else ""
  var address: Text = place?.address else ""
  var audience: Audience? = place?.audience
  var own_values: Map<Int, Text> = place?.values else Map()
  var problem = ""
  live title = if place is none { "New neighborhood" } else { "Edit neighborhood" }

  // In a long form, the reason would be out of sight.
  fn refuse(reason: Str) {
    @problem = reason
    Window.scroll_into_view("place-problem")
  }

  fn save() {
    // Another tab may have taken a field away since its value was typed.
    var values = Map<Int, Text>()
    for field in session.fields.own() {
      :own(id) = field.source else continue
      text = @own_values.get(id) else ""
      if not text.is_blank() { values[id] = text.trim() }
    }

    entered = Neighborhood {
      id: place?.id else 0,
      name: @name.trim(),
      clinic: @clinic.trim(),
      address: @address.trim(),
      audience: @audience else return,
      values,
    }

    opened = place else {
      session.preview(edits.change(it => it.add_place(entered)))
      return on.close()
    }

    edits.change(it => it.replace_place(opened, entered)) catch e { return refuse(e.reason) }

    session.preview(opened.id)
    on.close()
  }

  fn remove(removed: Neighborhood) {
    edits.change(it => it.remove_place(removed)) catch e { return refuse(e.reason) }

    toasts.show("{removed.name} was removed. Undo brings it back.")
    on.close()
  }

  <dialog.AlertDialog aria-label={@title} on.close={on.close()}>
    <form on.submit={save()}>
      <h2>{@title}</h2>
      <label>"Name" <input value={edit @name}/></label>
      <label>"Clinic" <input value={edit @clinic}/></label>
      <label>"Address" <input value={edit @address}/></label>
      <label>"Phones to text" <input inputmode="numeric" required value={edit @audience}/></label>
      if not session.fields.own().is_empty() {
        <fieldset>
          <legend>"My fields"</legend>
          for field in session.fields.own() key field.name {
            :own(id) = field.source else continue
            <label>
              {field.name}
              <input
                placeholder={field.usual}
                value={@own_values.get(id) else ""}
                on.input={@own_values[id] = value}
              />
            </label>
          }
        </fieldset>
      }
      if not @problem.is_empty() {
        <p id="place-problem" class="danger" role="alert">{@problem}</p>
      }
      <footer>
        if place is some(existing) {
          <button type="button" class="ghost danger" on.click={remove(existing)}>"Remove"</button>
        }
        <button type="button" on.click={on.close()}>"Cancel"</button>
        <button class="primary" disabled={@name.is_blank()}>"Save"</button>
      </footer>
    </form>
  </dialog.AlertDialog>
}
