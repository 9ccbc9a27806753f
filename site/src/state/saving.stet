// Keeps the draft in the browser, where every tab shares it. Only edits.stet changes it.
import storage
import ../draft { Draft }
import ../sample
import ./edits

// Undo would erase another tab's work, so that ends its history.
live slot =
  storage.slot("draft", sample.vaccination_day(), on.outside_change: edits.forget_history())

pub live draft = @slot.value
pub live is_unreadable = @slot.is_unreadable

// The news of another tab's save can come late. This takes it in now.
pub fn read_again() { @slot.read_again() }

// A change that fails saves nothing.
pub fn change<R: Owned, E>(make_change: pure fn(edit Draft) -> R fails E) -> R fails E {
  @slot.change(it => make_change(edit it))
}

pub fn set(restored: Draft) { @slot.set(restored) }
