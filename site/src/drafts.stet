// Keeps the draft in the browser, with its history. Every edit goes through here.
import json { Json }
import storage
import extra/undo { History }
import ./draft { Draft }
import ./sample

const typing_pause = 600ms

data Notice { lines: List<Text> = [] }
Notice is Json

var history = History<Draft>.new(max_steps: 100)

// Ctrl+Z in the editor has a history of its own, so that it takes back nothing but the message.
var message_history = History<Text>.new(max_steps: 100)
var message_as_edited = ""

// Undo would erase another tab's work, so that ends the history. The news of it can come late,
// so each edit reads the draft again first.
live saved = storage.slot("draft", sample.vaccination_day(), on.outside_change: forget_history())

// What the last import did, until that's dismissed or the draft is edited.
live notice = storage.slot("import_notice", Notice {})

pub live import_notice = @notice.value.lines
pub live current = @saved.value
pub live is_unreadable = @saved.is_unreadable
pub live can_undo = @history.can_undo()
pub live can_redo = @history.can_redo()
pub live is_typing = typing.running

// This runs until the writer pauses, or does something else.
action typing() {
  restart if running

  await sleep(typing_pause)
}

fn forget_history() {
  typing.stop()
  @history.clear()
}

// A change that fails saves nothing.
pub fn change<R: Owned, E>(make_change: pure fn(edit Draft) -> R fails E) -> R fails E {
  @saved.read_again()
  typing.stop()
  before = copy @saved.value
  answer = @saved.change(it => make_change(edit it))
  if @saved.value != before {
    @history.record(before)
    dismiss_notice()
  }

  answer
}

// Returns how many neighborhoods there now are.
pub fn import_list(text: Str) -> Int {
  imported = change(it => it.import_list(text))
  @notice.set(Notice { lines: imported.summary.lines() })
  imported.places.size
}

pub fn dismiss_notice() {
  if not @import_notice.is_empty() { @notice.set(Notice {}) }
}

// A burst of typing is one step of each history.
pub fn type_message(text: Str) {
  forget_outdated_edits()
  if not typing.running {
    @history.record(@saved.value)
    @message_history.record(@saved.value.message)
  }

  typing()
  @saved.change(it => it.message = text)
  @message_as_edited = text
  dismiss_notice()
}

// This is a step by itself, even in the middle of a burst.
pub fn edit_message(text: Str) {
  typing.stop()
  type_message(text)
  typing.stop()
}

pub type Direction = back | forward

pub fn retrace_message(direction: Direction) {
  forget_outdated_edits()
  var message = copy @saved.value.message
  has_moved = match direction {
    :back => @message_history.undo(edit message)
    :forward => @message_history.redo(edit message)
  }

  if not has_moved { return }
  change(it => it.message = message)
  @message_as_edited = message
}

// Going back past a renaming, or past another tab's message, would undo that too.
fn forget_outdated_edits() {
  @saved.read_again()
  if @saved.value.message != @message_as_edited { @message_history.clear() }
}

pub fn undo() {
  @saved.read_again()
  typing.stop()
  var restored = copy @saved.value
  if @history.undo(edit restored) { @saved.set(restored) }
  dismiss_notice()
}

pub fn redo() {
  @saved.read_again()
  typing.stop()
  var restored = copy @saved.value
  if @history.redo(edit restored) { @saved.set(restored) }
  dismiss_notice()
}
