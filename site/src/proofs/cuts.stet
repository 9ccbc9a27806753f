// Lemmas about cutting any text. Code cuts between bytes, and rules speak of characters.
import unicode

// The whole characters that come before byte `end`.
pub spec fn chars_before(text: Str, end: Int) -> [Char] {
  require 0 <= end <= text.size
  claim result.is_prefix_of(text.chars.remaining())

  if text.size > Size.max_items() { return [] }
  part = text.first_bytes(end)
  proof cut_has_its_chars(text, part.size)
  part.chars.remaining()
}

// The whole characters from byte `start` on.
pub spec fn chars_after(text: Str, start: Int) -> [Char] {
  require 0 <= start <= text.size
  claim ends_with(text.chars.remaining(), result)

  if text.size > Size.max_items() { return [] }
  part = text.last_bytes(text.size - start)
  proof cut_has_its_chars(text, text.size - part.size)
  part.chars.remaining()
}

pub spec fn ends_with(chars: [Char], last: [Char]) -> Bool {
  last.size <= chars.size and last == chars[chars.size - last.size..]
}

pub proof fn same_chars_are_same_text(one: Str, other: Str) {
  require one.chars.remaining() == other.chars.remaining()
  claim one == other

  prove one.char_list() == other.char_list()

  unicode.utf8_round_trips_text(one)
  unicode.utf8_round_trips_text(other)
}

// A text that has the first or the last characters of another is its start or its end.
pub proof fn cut_chars_are_cut_text(text: Str, part: Str, at: Int) {
  spec chars = text.chars.remaining()

  require 0 <= at <= chars.size

  claim if part.chars.remaining() == chars[..at] { text.starts_with(part) }
  claim if part.chars.remaining() == chars[at..] { text.ends_with(part) }

  spec cut = boundary_after(text, at)
  cut_has_its_chars(text, cut)
  if part.chars.remaining() == chars[..at] { same_chars_are_same_text(part, text[..cut]) }
  if part.chars.remaining() == chars[at..] { same_chars_are_same_text(part, text[cut..]) }
}

spec fn boundary_after(text: Str, count: Int) -> Int {
  require 0 <= count <= text.chars.remaining().size
  claim 0 <= result <= text.size and text.is_boundary(result)
  claim text[..result].chars.remaining().size == count

  text.first_chars(count).size
}

// What's left between a text's start and its end has the characters that are between theirs.
pub proof fn middle_has_its_chars(text: Str, head: Str, tail: Str) {
  require text.starts_with(head) and text.ends_with(tail)

  spec end = max(head.size, text.size - tail.size)
  spec chars = text.chars.remaining()
  spec first = head.chars.remaining().size
  claim text.is_boundary(head.size) and text.is_boundary(end)
  claim first <= chars.size
    and text[head.size..end].chars.remaining()
      == chars[first..max(first, chars.size - tail.chars.remaining().size)]

  cut_has_its_chars(text, text.size - tail.size)
  if head.size <= text.size - tail.size {
    cut_has_its_chars(text[..end], head.size)
  } else {
    cut_has_its_chars(head, text.size - tail.size)
  }
}

proof fn cut_has_its_chars(text: Str, at: Int) {
  require 0 <= at <= text.size and text.is_boundary(at)
  claim text.chars.remaining() == text[..at].chars.remaining() + text[at..].chars.remaining()

  utf8_chars_cut(text, at)
  spec chars = text.char_list()
  spec before = text[..at].char_list()
  spec after = text[at..].char_list()
  prove chars.map(c => Int(u32(c))) == before.map(c => Int(u32(c))) + after.map(c => Int(u32(c)))
  prove chars.size == before.size + after.size
  prove every i in 0..before.size { Int(chars[i]) == Int(before[i]) }
  prove every i in 0..after.size { Int(chars[before.size + i]) == Int(after[i]) }
}
