import browser
import icons { Icon }
import widgets/shortcuts
import ../campaign { Campaign }
import ../field { Field }
import ../histories { Direction }
import ../marks
import ../neighborhood { Neighborhood }
import ../state/edits
import ../state/session
import ../warnings
import ./marked { Legend, Marked }

// While there are no neighborhoods, this one stands in so that the message is still highlighted.
const nowhere = Neighborhood { id: 0, name: "", clinic: "", address: "", audience: 0 }

live highlights = marks.in_editor(
  session.pieces,
  session.previewed
    else Campaign(session.message, session.fields, [nowhere], session.policy).mailings[0],
  session.choice,
)

// Puts a placeholder in place of what's selected in the message.
fn insert(field: Field) {
  editor = document.get_element_by_id("message")?.as<HTMLTextAreaElement>()
    else panic("the message is always drawn")
  before = String.slice(editor.value, 0, editor.selection_start) + field.placeholder()
  edits.edit_message(
    before + String.slice(editor.value, editor.selection_end, editor.value.utf16_size())
  )
  Window.focus("message")
  Window.place_caret("message", before)
}

// The browser's own Undo knows nothing of a text that the page has set, and would garble it. So its
// keys are taken over, and if it runs anyway, as from a menu, the text that it gives is ignored.
fn press(key: KeyEvent) {
  match shortcuts.keys_of(key) else "" {
    "mod+z" => retrace(:back)
    "mod+shift+z" | "mod+y" => retrace(:forward)
    else => return
  }

  key.prevent_default()
}

fn enter(text: Str, input_type: Str) {
  match input_type {
    "historyUndo" => retrace(:back)
    "historyRedo" => retrace(:forward)
    else => edits.type_message(text)
  }
}

// Leaves the caret at the end of what changed.
fn retrace(direction: Direction) {
  before = copy session.message
  edits.retrace_message(direction)
  after = session.message
  if after == before { return }
  same = after.common_prefix(before).size
  unchanged_end = after[same..].common_suffix(before[same..])
  Window.place_caret("message", after[..after.size - unchanged_end.size])
}

pub view Composer() {
  <section class="panel composer">
    <header>
      <h2><label for="message">"Message"</label></h2>
      <div class="row inserts">
        for field in session.fields.all key field.name {
          <button class="small" aria-label="Insert {field.name}" on.click={insert(field)}>
            <Icon name={icons.plus}/><span>{field.name}</span>
          </button>
        }
      </div>
    </header>
    <div class="editor">
      <div class="highlights" aria-hidden="true"><Marked marks={@highlights}/></div>
      <textarea
        id="message"
        lang="pt-BR"
        spellcheck="false"
        placeholder="Write the announcement here."
        value={session.message}
        on.keydown={press(event)}
        on.input={enter(value, event.input_type)}
      ></textarea>
    </div>
    <Legend/>
    for warning in warnings.find(session.pieces, session.campaign.mailings) {
      <p class="alert warning">{warning}</p>
    }
  </section>
}
