import browser
import icons { Icon }
import ../campaign { Campaign }
import ../drafts
import ../marks
import ../field { Field }
import ../neighborhood { Neighborhood }
import ../session
import ../warnings
import ./marked { Legend, Marked }

// While there are no neighborhoods, this one stands in so that the message is still highlighted.
const nowhere = Neighborhood { id: 0, name: "", clinic: "", address: "", audience: 0 }

live highlights = marks.in_editor(
  session.pieces,
  session.previewed
    else Campaign(session.message, session.fields, [nowhere], session.policy).mailings[0],
  session.choice,
)

// Puts a placeholder in place of what's selected in the message.
fn insert(field: Field) {
  editor = document.get_element_by_id("message")?.as<HTMLTextAreaElement>()
    else panic("the message is always drawn")
  before = String.slice(editor.value, 0, editor.selection_start) + field.placeholder()
  drafts.type_message(
    before + String.slice(editor.value, editor.selection_end, editor.value.utf16_size())
  )
  Window.focus("message")
  Window.place_caret("message", before)
}

pub view Composer() {
  <section class="panel composer">
    <header>
      <h2><label for="message">"Message"</label></h2>
      <div class="row inserts">
        for field in session.fields.all key field.name {
          <button class="small" aria-label="Insert {field.name}" on.click={insert(field)}>
            <Icon name={icons.plus}/><span>{field.name}</span>
          </button>
        }
      </div>
    </header>
    <div class="editor">
      <div class="highlights" aria-hidden="true"><Marked marks={@highlights}/></div>
      <textarea
        id="message"
        lang="pt-BR"
        spellcheck="false"
        placeholder="Write the announcement here."
        value={session.message}
        on.input={drafts.type_message(value)}
      ></textarea>
    </div>
    <Legend/>
    for warning in warnings.find(session.pieces, session.campaign.mailings) {
      <p class="alert warning">{warning}</p>
    }
  </section>
}
