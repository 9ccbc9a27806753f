// Every field that a message can have filled in.
import fields
import icons { Icon }
import extra/data_table { column }
import ../field { Field }
import ../state/edits
import ../state/session
import ./field_form { FieldForm }

type Form = closed | adding | editing(Field)

// `position` is the field's place in the draft's list.
data Line { position: Size, name: Text, usual: Text, is_protected: Bool, is_optional: Bool }
Line is fields.Fields

pub view FieldList() {
  var open_form = Form.closed
  live lines = List.filled_by(session.fields.all.size, position => {
    field = session.fields.all[position]
    Line {
      position,
      name: field.name,
      usual: field.usual,
      is_protected: field.is_protected,
      is_optional: field.is_optional,
    }
  })

  live columns = [
    column("name", "Field", cell_class: "wrap", also_shows: ["usual"]),
    column("is_protected", "Protected"),
    column("is_optional", "Optional"),
    data_table.actions_column("Edit"),
  ]
  live table = data_table.table(@lines, line => "{line.position}", @columns)

  <header>
    <p class="muted">
      "Enter a field's values in each neighborhood's form, or import them as a column. "
      "A protected field's values are never changed. An optional one leaves no gap where it's blank."
    </p>
    <button on.click={@open_form = :adding}><Icon name={icons.plus}/>"Add a field"</button>
  </header>
  <data_table.Table table={@table} label="Fields" class="field-table" cards={false}>
    view cell(line, shown) {
      field = session.fields.all.get(line.position) else return
      match shown {
        "name" => <div class="name">
          <p>{field.placeholder()}</p>
          if not field.usual.is_blank() { <p class="muted">"Usual value: {field.usual}"</p> }
        </div>
        "is_protected" => <input
          type="checkbox"
          role="switch"
          aria-label="Protect {field.placeholder()}"
          checked={field.is_protected}
          on.change={edits.change(it => it.fields.set_protected(field.source, checked))}
        />
        "is_optional" => <input
          type="checkbox"
          role="switch"
          aria-label="Make {field.placeholder()} optional"
          checked={field.is_optional}
          on.change={edits.change(it => it.fields.set_optional(field.source, checked))}
        />
        else => if field.source is :own(_) {
          <button
            class="ghost icon small"
            aria-label="Edit {field.placeholder()}"
            on.click={@open_form = :editing(field)}
          >
            <Icon name={icons.pencil}/>
          </button>
        }
      }
    }
  </data_table.Table>
  match @open_form {
    :closed => {}
    :adding => <FieldForm key="new" field={none} on.close={@open_form = :closed}/>
    :editing(field) => <FieldForm key={field.name} field={field} on.close={@open_form = :closed}/>
  }
}
