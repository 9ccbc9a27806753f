// Keeps the draft in the browser, with its history. Every edit goes through here.
import storage
import extra/undo { History }
import ./draft { Draft }
import ./sample

const typing_pause = 600ms

var history = History<Draft>.new(max_steps: 100)

// Undo would erase another tab's work, so that ends the history.
live saved = storage.slot("draft", sample.vaccination_day(), on.outside_change: forget_history())

pub live current = @saved.value
pub live is_unreadable = @saved.is_unreadable
pub live can_undo = @history.can_undo()
pub live can_redo = @history.can_redo()
pub live is_typing = typing.running

// This runs until the writer pauses, or does something else.
action typing() {
  restart if running

  await sleep(typing_pause)
}

fn forget_history() {
  typing.stop()
  @history.clear()
}

// A change that fails saves nothing.
pub fn change<R: Owned, E>(make_change: pure fn(edit Draft) -> R fails E) -> R fails E {
  typing.stop()
  before = copy @saved.value
  answer = @saved.change(it => make_change(edit it))
  if @saved.value != before { @history.record(before) }
  answer
}

// A burst of typing is one step of the history.
pub fn type_message(text: Str) {
  if not typing.running { @history.record(@saved.value) }
  typing()
  @saved.change(it => it.message = text)
}

pub fn undo() {
  typing.stop()
  var restored = copy @saved.value
  if @history.undo(edit restored) { @saved.set(restored) }
}

pub fn redo() {
  typing.stop()
  var restored = copy @saved.value
  if @history.redo(edit restored) { @saved.set(restored) }
}
