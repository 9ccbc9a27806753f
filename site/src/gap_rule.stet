// The rule for closing a gap, as the proofs read it. None of this runs. Each step in gaps.stet
// claims to give what the function of the same name does here, and proofs/gap_rule has what follows
// from the rule.
import unicode
import ./field { ends_line }
import ./gaps { ClosedUp, has_gap, is_closer, is_separator }
import ./masks { has_masked, is_masked_at, keeps_masked }
import ./neighborhood { Neighborhood }
import ./proofs/cuts
import ./protection
import ./template { Piece, are_alike, is_blank_and_optional, is_like, joined }
import ./tokens { Phrase, Token, spelled, tokenize }

part proofs/gap_rule

// Whether `closed` is what the rule makes of `pieces`. `spared` is a mask of the filled-in text.
pub spec fn is_closed_up(
  closed: [Piece],
  pieces: [Piece],
  place: Neighborhood,
  spared: [Bool],
) -> Bool {
  closed.size == pieces.size
    and spared.size == joined(pieces, place).size
    and every at in 0..pieces.size {
      is_closed_at(closed, pieces, at, place, mask_of_piece(pieces, at, place, spared))
    }
}

// Whether each byte of the filled-in text is part of a link or a protected word.
pub spec fn spared_mask_in(pieces: [Piece], place: Neighborhood, phrases: [Phrase]) -> [Bool] {
  text = joined(pieces, place)

  // A proof's text has no limit, but no program can hold one that's longer than this.
  if text.size > Size.max_items() or not is_utf8(text) { return [] }
  protection.spared_mask_of(tokenize(text), phrases)
}

// Whether each stretch of spared bytes is still there in one piece, and still masked.
pub spec fn carries_over(
  closed: ClosedUp,
  pieces: [Piece],
  place: Neighborhood,
  spared: [Bool],
) -> Bool {
  keeps_masked(joined(pieces, place), spared, joined(closed.pieces, place), closed.spared)
}

// The part of the filled-in text's mask that covers piece `at`.
spec fn mask_of_piece(pieces: [Piece], at: Int, place: Neighborhood, spared: [Bool]) -> [Bool] {
  require 0 <= at < pieces.size and spared.size == joined(pieces, place).size

  spared[joined(pieces[..at], place).size..joined(pieces[..at + 1], place).size]
}

// Only typed words lose anything.
spec fn is_closed_at(
  closed: [Piece],
  pieces: [Piece],
  at: Int,
  place: Neighborhood,
  spared: [Bool],
) -> Bool {
  require 0 <= at < closed.size and at < pieces.size

  :words(text) = pieces[at] else return closed[at] == pieces[at]
  closed[at] is :words(_)
    and chars_in(closed[at], place) == kept_chars(text, spared, closed[..at], pieces, at, place)
}

// Words lose their start to a gap that has nothing left before it on its line, and their end to a
// gap that follows. If that end has a space, only closers may follow the gap.
pub spec fn kept_chars(
  text: Str,
  spared: [Bool],
  earlier: [Piece],
  pieces: [Piece],
  at: Int,
  place: Neighborhood,
) -> [Char] {
  require 0 <= at < pieces.size

  (typed, tail) = (text.chars.remaining(), droppable_end(text, spared))
  drops_start = closes_at(pieces, at - 1, place) and starts_line(earlier, at, place)
  drops_end = closes_at(pieces, at + 1, place)
    and (not tail.any(char => char.is_space()) or only_closers(pieces[at + 1..], place))
  start = if drops_start { droppable_start(text, spared).size } else { 0 }
  end = if drops_end { max(start, typed.size - tail.size) } else { typed.size }
  typed[start..end]
}

// Whether piece `at` is a gap that has no letter or digit straight after it.
pub spec fn closes_at(pieces: [Piece], at: Int, place: Neighborhood) -> Bool {
  0 <= at < pieces.size
    and is_blank_and_optional(pieces[at], place)
    and not is_word_at(pieces, at, place)
}

// Whether the filled-in text has a letter or a digit first, from piece `at` on.
pub spec fn is_word_at(pieces: [Piece], at: Int, place: Neighborhood) -> Bool {
  0 <= at <= pieces.size
    and first_char(pieces[at..], place) is some(char)
    and unicode.is_word_char(char)
}

// Whether nothing but closers comes before the first space, or the end of the line.
pub spec fn only_closers(pieces: [Piece], place: Neighborhood) -> Bool {
  first = pieces.first() else return true
  other = chars_in(first, place).first_where(char => not is_closer(char))
  if other is some(char) { char.is_space() } else { only_closers(pieces[1..], place) }
}

// Whether nothing comes before piece `at` on its line.
pub spec fn starts_line(pieces: [Piece], at: Int, place: Neighborhood) -> Bool {
  0 <= at <= pieces.size and ends_line(last_char(pieces[..at], place) else '\n')
}

// The separators that the text starts with, up to its first spared byte.
pub spec fn droppable_start(text: Str, spared: [Bool]) -> [Char] {
  claim result.is_prefix_of(text.chars.remaining()) and result.all(is_separator)

  end = min(spared.find(true) else text.size, text.size)
  chars = cuts.chars_before(text, end)
  chars[..(chars.find_where(char => not is_separator(char)) else chars.size)]
}

// The separators that the text ends with, after its last spared byte.
pub spec fn droppable_end(text: Str, spared: [Bool]) -> [Char] {
  claim cuts.ends_with(text.chars.remaining(), result) and result.all(is_separator)

  start = min((spared.find_last(true) else -1) + 1, text.size)
  chars = cuts.chars_after(text, start)
  chars[(chars.find_last_where(char => not is_separator(char)) else -1) + 1..]
}

// The characters that a piece is filled in with.
spec fn chars_in(piece: Piece, place: Neighborhood) -> [Char] {
  match piece {
    :words(text) | :unknown(text) => text.chars.remaining()
    :field(_) if is_blank_and_optional(piece, place) => []
    :field(field) => template.entered(field, place).chars.remaining()
  }
}

pub spec fn first_char(pieces: [Piece], place: Neighborhood) -> Char? {
  first = try pieces.first()
  chars = chars_in(first, place)
  if chars.is_empty() { first_char(pieces[1..], place) } else { chars[0] }
}

pub spec fn last_char(pieces: [Piece], place: Neighborhood) -> Char? {
  last = try pieces.last()
  chars = chars_in(last, place)
  if chars.is_empty() { last_char(pieces[..pieces.size - 1], place) } else { chars[chars.size - 1] }
}

// A neighborhood's text as written.
pub spec fn closed_text(pieces: [Piece], place: Neighborhood, phrases: [Phrase]) -> [u8] {
  joined(gaps.close_up(pieces, place, phrases).pieces, place)
}

// Whether each byte of that text is part of a protected field's value.
pub spec fn closed_field_mask(pieces: [Piece], place: Neighborhood, phrases: [Phrase]) -> [Bool] {
  template.field_mask_of(gaps.close_up(pieces, place, phrases).pieces, place)
}

// Whether two messages close up to the same text, with the same parts of it protected.
pub spec fn are_written_alike(
  one: [Piece],
  other: [Piece],
  place: Neighborhood,
  phrases: [Phrase],
) -> Bool {
  closed_text(one, place, phrases) == closed_text(other, place, phrases)
    and closed_field_mask(one, place, phrases) == closed_field_mask(other, place, phrases)
}

// `is_closed_up` for a message that's closed up only as far as piece `at`.
pub spec fn is_closed_until(
  at: Int,
  closed: [Piece],
  pieces: [Piece],
  place: Neighborhood,
  spared: [Bool],
) -> Bool {
  require 0 <= at <= pieces.size and spared.size == joined(pieces, place).size

  closed.size == at and every i in 0..at {
    is_closed_at(closed, pieces, i, place, mask_of_piece(pieces, i, place, spared))
  }
}

// `carries_over` for such a message, with its later pieces still as they were.
pub spec fn carries_until(
  at: Int,
  closed: ClosedUp,
  pieces: [Piece],
  place: Neighborhood,
  spared: [Bool],
) -> Bool {
  require 0 <= at <= pieces.size and spared.size == joined(pieces, place).size

  closed.spared.size == joined(closed.pieces, place).size
    and keeps_masked(
      joined(pieces, place),
      spared,
      joined(closed.pieces, place) + joined(pieces[at..], place),
      closed.spared + spared[joined(pieces[..at], place).size..],
    )
}
