// Says in words why a version is sent as it is, and takes the segments that it does.
import unicode
import ./marks { Mark }
import ./segments { Split }
import ./version { Version }

// Returns none unless changes that are on would fit the version, and it's sent without them.
pub fn why_as_written(version: Version, choice: [Bool]) -> Text? {
  claim (result is not none)
    == (version.has_any(choice) and version.sent(choice) == version.written)

  count = version.reworded_count(choice)
  if count < version.written_count or not version.has_any(choice) { return none }
  reason = "It's sent as written, since the changes that are on would save nothing here."
  if count == version.written_count { reason } else { "{reason} They'd make it {count} segments." }
}

pub fn of(sent: [Mark], split: Split) -> List<Text> {
  last = split.parts.last() else return []
  var reasons = alphabet_reasons(sent)
  if split.parts.size == 1 {
    reasons.push(
      "There's room for {(split.room() - last.used).with_noun("more character", "more characters")}."
    )
    return reasons
  }

  // With only one part left the header goes too, so that needs a smaller cut.
  whole_room = split.encoding.whole_room
  excess = if split.parts.size == 2 { split.length - whole_room } else { last.used }
  reasons.push(
    "Each part loses {whole_room - split.room()} of its {whole_room} to the header that joins them."
  )
  reasons.push("Cut {characters(excess)} to save a segment.")
  reasons
}

fn alphabet_reasons(sent: [Mark]) -> List<Text> {
  costly = sent.filter(mark => mark.tone == :costly)
  locked = costly.filter(mark => mark.lock is :link | :protected | :spared)
  in_field = costly.filter(mark => mark.is_in_field)
  var reasons = List<Text>()
  if not costly.is_empty() { reasons.push("It needs Unicode for {names(costly)}.") }
  if not locked.is_empty() {
    reasons.push("A link or a protected word keeps {names(locked)}.")
  }

  if not in_field.is_empty() { reasons.push("A protected field keeps {names(in_field)}.") }
  reasons
}

fn names(marks: [Mark]) -> Text {
  var found = List<Text>()
  for char in Set.of(marks.map(mark => mark.char)) { found.push(name(char)) }

  found.join(" ")
}

fn name(char: Char) -> Text {
  is_visible = unicode.is_printable(char) and unicode.char_width(char) > 0
  if is_visible { "{char}" } else { "U+{Int(char).hex(4).upper_ascii()}" }
}

fn characters(count: Int) -> Text { count.with_noun("character", "characters") }
