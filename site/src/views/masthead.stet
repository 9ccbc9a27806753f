import browser
import icons { Icon }
import ../exporting
import ../state/edits
import ../state/session

fn export_messages() {
  sheet = exporting.write_messages(
    session.campaign.mailings, session.fields, session.choice, session.price,
  )
  Files.download(File([sheet], "messages.csv"))
}

pub view Masthead() {
  <header class="masthead dark">
    <span class="logo" aria-hidden="true">"ã"</span>
    <hgroup>
      <h1>"Text Message Cost Editor"</h1>
      <p class="wide-only">
        "One ã shrinks a message from 160 characters to 70. See what that costs a city."
      </p>
    </hgroup>
    <strong class="running-total">{session.cost_of(session.total)}</strong>
    <button
      class="ghost icon"
      aria-label="Undo"
      data-tip="Undo"
      disabled={not edits.can_undo}
      on.click={edits.retrace(:back)}
    >
      <Icon name={icons.undo_2}/>
    </button>
    <button
      class="ghost icon"
      aria-label="Redo"
      data-tip="Redo"
      disabled={not edits.can_redo}
      on.click={edits.retrace(:forward)}
    >
      <Icon name={icons.redo_2}/>
    </button>
    <button
      class="export"
      aria-label="Export messages"
      disabled={session.places.is_empty()}
      on.click={export_messages()}
    >
      <Icon name={icons.download}/><span class="wide-only">"Export messages"</span>
    </button>
  </header>
}
