// Every edit of the draft goes through here, to be saved and to become a step of Undo. Each begins
// by reading the saved draft again, so that it never works from one that another tab has replaced.
import extra/undo { History }
import ../draft { Draft }
import ../histories { Direction, MessageHistory }
import ./import_notice
import ./saving

const typing_pause = 600ms

var history = History<Draft>.new(max_steps: histories.max_steps)
var message_history = MessageHistory()

pub live can_undo = @history.can_undo()
pub live can_redo = @history.can_redo()
pub live is_typing = typing.running

// This runs until the writer pauses, or does something else.
action typing() {
  restart if running

  await sleep(typing_pause)
}

// A change that fails saves nothing.
pub fn change<R: Owned, E>(make_change: pure fn(edit Draft) -> R fails E) -> R fails E {
  saving.read_again()
  typing.stop()
  before = copy saving.draft
  answer = saving.change(it => make_change(edit it))
  if saving.draft != before {
    @history.record(before)
    import_notice.dismiss()
  }

  answer
}

// Returns how many neighborhoods there now are.
pub fn import_list(text: Str) -> Int {
  imported = change(it => it.import_list(text))
  import_notice.show(imported.summary.lines())
  imported.places.size
}

// A burst of typing is one step of each history.
pub fn type_message(text: Str) {
  saving.read_again()
  is_new_step = not typing.running
  if is_new_step { @history.record(saving.draft) }
  @message_history.record(saving.draft.message, text, is_new_step)
  typing()
  saving.change(it => it.message = text)
  import_notice.dismiss()
}

// This is a step by itself, even in the middle of a burst.
pub fn edit_message(text: Str) {
  typing.stop()
  type_message(text)
  typing.stop()
}

// The page's Undo and Redo.
pub fn retrace(direction: Direction) {
  saving.read_again()
  typing.stop()
  var restored = copy saving.draft
  if histories.step(edit @history, direction, edit restored) { saving.set(restored) }
  import_notice.dismiss()
}

// Ctrl+Z in the message, and its Redo. To the page's Undo, each is one more edit.
pub fn retrace_message(direction: Direction) {
  saving.read_again()
  message = @message_history.retrace(direction, saving.draft.message) else return
  change(it => it.message = message)
}

// Ends the history of the page's Undo.
pub fn forget_history() {
  typing.stop()
  @history.clear()
}
