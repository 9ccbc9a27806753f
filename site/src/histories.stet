// The page's Undo keeps a history of whole drafts. Ctrl+Z in the message keeps one of its own, so
// that it takes back nothing but the message.
import extra/undo { History }

pub const max_steps = 100

pub type Direction = back | forward

// Returns false, and does nothing, if there's no step that way.
pub fn step<T: Copy>(edit history: History<T>, direction: Direction, edit value: T) -> Bool {
  match direction {
    :back => history.undo(edit value)
    :forward => history.redo(edit value)
  }
}

pub type MessageHistory {
  steps: History<Text>,

  // The message as typing, an inserted field or Ctrl+Z last left it. Any other message came from
  // elsewhere: the page's Undo, a renaming, starting over or another tab.
  left_as: Text = "",
}

pub fn MessageHistory.new() -> MessageHistory {
  MessageHistory { steps: History<Text>.new(max_steps: max_steps) }
}

// An edit that isn't a new step becomes part of the last one.
pub fn MessageHistory.record(edit self, before: Str, after: Str, is_new_step: Bool) {
  @forget_if_outdated(before)
  if is_new_step { @steps.record(before) }
  @left_as = after
}

// Returns the message that's a step away from `current`, if there is one.
pub fn MessageHistory.retrace(edit self, direction: Direction, current: Str) -> Text? {
  @forget_if_outdated(current)
  var message = Text(current)
  if not step(edit @steps, direction, edit message) { return none }
  @left_as = copy message
  message
}

// Going back past a message that came from elsewhere would undo that too.
fn MessageHistory.forget_if_outdated(edit self, current: Str) {
  if current != @left_as { @steps.clear() }
}
