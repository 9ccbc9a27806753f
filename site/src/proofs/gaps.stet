// What follows from the rule for closing up.
part of gaps

// Nothing that carries meaning is lost. A field or a stray placeholder stays whole, and typed words
// lose only spaces, commas and dashes from their ends, and never a line break.
pub proof fn only_separators_are_dropped(
  closed: [Piece],
  pieces: [Piece],
  place: Neighborhood,
  at: Int,
) {
  require is_closed_up(closed, pieces, place) and 0 <= at < pieces.size

  spec typed = chars_in(pieces[at], place)
  spec kept = chars_in(closed[at], place)
  claim pieces[at] is :words(_) or closed[at] == pieces[at]
  claim any start in 0..=typed.size - kept.size {
    kept == typed[start..start + kept.size] and every i, char in typed {
      start <= i < start + kept.size
        or ((char.is_space() or char is ',' | '-' | '–' | '—') and char is not '\n' | '\r')
    }
  }

  prove is_closed_at(closed, pieces, at, place)
}

// Two words never run together. Wherever a letter or a digit follows something else on its line,
// the same character came straight before it when the gaps were open.
pub proof fn words_stay_apart(closed: [Piece], pieces: [Piece], place: Neighborhood, at: Int) {
  require is_closed_up(closed, pieces, place)
  require is_word_at(closed, at, place) and not starts_line(closed, at, place)
  claim first_char(closed[at..], place) == first_char(pieces[at..], place)
  claim last_char(closed[..at], place) == last_char(pieces[..at], place)

  word_was_there(closed, pieces, place, at)
  neighbor_was_there(closed, pieces, place, at)
}

proof fn word_was_there(closed: [Piece], pieces: [Piece], place: Neighborhood, at: Int) {
  require is_closed_up(closed, pieces, place)
  require is_word_at(closed, at, place) and not starts_line(closed, at, place)
  claim first_char(closed[at..], place) == first_char(pieces[at..], place)
  decreases pieces.size - at

  if chars_in(closed[at], place).is_empty() { word_was_there(closed, pieces, place, at + 1) }
}

proof fn neighbor_was_there(closed: [Piece], pieces: [Piece], place: Neighborhood, at: Int) {
  require is_closed_up(closed, pieces, place)
  require is_word_at(pieces, at, place) and not starts_line(closed, at, place)
  claim last_char(closed[..at], place) == last_char(pieces[..at], place)
  decreases at

  if chars_in(closed[at - 1], place).is_empty() {
    neighbor_was_there(closed, pieces, place, at - 1)
  }
}

// Messages that are alike close up to the same text, with the same parts of it protected.
pub proof fn alike_are_written_alike(one: [Piece], other: [Piece], place: Neighborhood) {
  require are_alike(one, other, place)
  claim are_written_alike(one, other, place)

  spec closed = close_up(one, place)
  spec other_closed = close_up(other, place)
  stay_alike(one, other, closed, other_closed, place, one.size)
  fill_alike(closed, other_closed, place)
}

proof fn stay_alike(
  one: [Piece],
  other: [Piece],
  closed: [Piece],
  other_closed: [Piece],
  place: Neighborhood,
  count: Int,
) {
  require are_alike(one, other, place) and 0 <= count <= one.size
  require is_closed_up(closed, one, place) and is_closed_up(other_closed, other, place)
  claim are_alike(closed[..count], other_closed[..count], place)
  decreases count

  if count == 0 { return }
  spec at = count - 1
  stay_alike(one, other, closed, other_closed, place, at)
  end_alike(closed[..at], other_closed[..at], place)
  start_alike(one[at + 1..], other[at + 1..], place)
  if at > 0 { start_alike(one[at - 1..], other[at - 1..], place) }
  if closed[at] is :words(text) and other_closed[at] is :words(twin) {
    same_chars_are_same_text(text, twin)
  }
}

proof fn start_alike(one: [Piece], other: [Piece], place: Neighborhood) {
  require are_alike(one, other, place)
  claim first_char(one, place) == first_char(other, place)

  if one.size > 0 { start_alike(one[1..], other[1..], place) }
}

proof fn end_alike(one: [Piece], other: [Piece], place: Neighborhood) {
  require are_alike(one, other, place)
  claim last_char(one, place) == last_char(other, place)

  if one.size > 0 { end_alike(one[..one.size - 1], other[..one.size - 1], place) }
}

proof fn fill_alike(one: [Piece], other: [Piece], place: Neighborhood) {
  require are_alike(one, other, place)
  claim template.joined(one, place) == template.joined(other, place)
  claim template.flags_of(one, place) == template.flags_of(other, place)

  if one.size > 0 {
    fill_alike(one[..one.size - 1], other[..one.size - 1], place)
  }
}

proof fn same_chars_are_same_text(one: Str, other: Str) {
  require one.chars.remaining() == other.chars.remaining()
  claim one == other

  prove one.char_list() == other.char_list()

  unicode.utf8_round_trips_text(one)
  unicode.utf8_round_trips_text(other)
}
