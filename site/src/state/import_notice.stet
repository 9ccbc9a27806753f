// What the last import did. It's saved until it's dismissed, or the draft is edited.
import json { Json }
import storage

data Notice { lines: List<Text> = [] }
Notice is Json

live slot = storage.slot("import_notice", Notice {})

pub live lines = @slot.value.lines

pub fn show(shown: List<Text>) { @slot.set(Notice { lines: shown }) }

pub fn dismiss() {
  if not @lines.is_empty() { @slot.set(Notice {}) }
}
