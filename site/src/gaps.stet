// Closes up the gap that an optional field leaves in a message where it's blank.
import unicode
import ./field { ends_line }
import ./neighborhood { Neighborhood }
import ./template { Piece, are_alike, is_blank_and_optional, is_like }

part proofs/gaps

// What the writer types to set a field apart from its neighbors on a line.
fn is_separator(char: Char) -> Bool {
  char is ',' | '-' | '–' | '—' or (char.is_space() and not ends_line(char))
}

pub fn is_gap(piece: Piece, place: Neighborhood) -> Bool {
  claim result == is_blank_and_optional(piece, place)

  piece is :field(field) and field.is_optional and field.value(place).is_empty()
}

// Returns the same pieces, less the separators that this neighborhood's gaps drop from the words.
pub fn close_up(pieces: [Piece], place: Neighborhood) -> List<Piece> {
  claim is_closed_up(result, pieces, place)
  claim if not pieces.any(piece => is_blank_and_optional(piece, place)) { result == pieces }

  var closed = List<Piece>()
  for at, piece in pieces {
    invariant closed.size == at and every i in 0..at { is_closed_at(closed, pieces, i, place) }

    :words(text) = piece else {
      closed.push(piece)
      continue
    }

    var kept = copy text
    if at > 0 and opens_with_gap(pieces[at - 1..], place) and is_line_empty(closed, place) {
      kept = trim_start(kept)
    }

    if opens_with_gap(pieces[at + 1..], place) { kept = trim_end(kept) }
    closed.push(:words(kept))
  }

  closed
}

fn trim_start(text: Str) -> Text {
  claim result.chars.remaining() == after_separators(text.chars.remaining())

  chars = text.char_list()
  first = chars.find_where(char => not is_separator(char)) else return ""
  text_of(chars[first..])
}

fn trim_end(text: Str) -> Text {
  claim result.chars.remaining() == before_separators(text.chars.remaining())

  chars = text.char_list()
  last = chars.find_last_where(char => not is_separator(char)) else return ""
  text_of(chars[..last + 1])
}

fn text_of(chars: [Char]) -> Text {
  claim result.chars.remaining() == chars

  text = Text.from_chars(chars)
  spec read = text.char_list()
  prove read.map(c => Int(u32(c))) == chars.map(c => Int(u32(c)))

  text
}

// A gap that has a letter or a digit straight after it stays open, or two words would run together.
fn opens_with_gap(pieces: [Piece], place: Neighborhood) -> Bool {
  claim result == closes_at(pieces, 0, place)

  first = pieces.first() else return false
  is_gap(first, place) and not opens_with_word(pieces, place)
}

fn opens_with_word(pieces: [Piece], place: Neighborhood) -> Bool {
  claim result == is_word_at(pieces, 0, place)

  for at, piece in pieces {
    invariant first_char(pieces[at..], place) == first_char(pieces, place)

    if piece.filled(place).char_list().first() is some(char) { return unicode.is_word_char(char) }
  }

  false
}

// Whether these pieces leave nothing on the line that they end on.
fn is_line_empty(pieces: [Piece], place: Neighborhood) -> Bool {
  claim result == starts_line(pieces, pieces.size, place)

  for at, piece in reverse pieces {
    invariant last_char(pieces[..at], place) == last_char(pieces, place)

    if piece.filled(place).char_list().last() is some(char) { return ends_line(char) }
  }

  true
}

// A neighborhood's text as written.
pub spec fn closed_text(pieces: [Piece], place: Neighborhood) -> [u8] {
  template.joined(close_up(pieces, place), place)
}

// Whether each byte of that text is part of a protected field's value.
pub spec fn closed_flags(pieces: [Piece], place: Neighborhood) -> [Bool] {
  template.flags_of(close_up(pieces, place), place)
}

pub spec fn are_written_alike(one: [Piece], other: [Piece], place: Neighborhood) -> Bool {
  closed_text(one, place) == closed_text(other, place)
    and closed_flags(one, place) == closed_flags(other, place)
}

pub spec fn is_closed_up(closed: [Piece], pieces: [Piece], place: Neighborhood) -> Bool {
  closed.size == pieces.size
    and every at in 0..pieces.size { is_closed_at(closed, pieces, at, place) }
}

// Only typed words lose anything: their end to a gap that follows, and their start to a gap that
// has nothing left before it on its line.
spec fn is_closed_at(closed: [Piece], pieces: [Piece], at: Int, place: Neighborhood) -> Bool {
  require 0 <= at < closed.size and at < pieces.size

  drops_start = closes_at(pieces, at - 1, place) and starts_line(closed, at, place)
  drops_end = closes_at(pieces, at + 1, place)
  if pieces[at] is not :words(_) or not (drops_start or drops_end) {
    return closed[at] == pieces[at]
  }

  typed = chars_in(pieces[at], place)
  rest = if drops_start { after_separators(typed) } else { typed }
  closed[at] is :words(_)
    and chars_in(closed[at], place) == if drops_end { before_separators(rest) } else { rest }
}

// The characters that a piece is filled in with.
spec fn chars_in(piece: Piece, place: Neighborhood) -> [Char] {
  match piece {
    :words(text) | :unknown(text) => text.chars.remaining()
    :field(_) if is_blank_and_optional(piece, place) => []
    :field(field) => template.entered(field, place).chars.remaining()
  }
}

spec fn first_char(pieces: [Piece], place: Neighborhood) -> Char? {
  first = try pieces.first()
  chars = chars_in(first, place)
  if chars.is_empty() { first_char(pieces[1..], place) } else { chars[0] }
}

spec fn last_char(pieces: [Piece], place: Neighborhood) -> Char? {
  last = try pieces.last()
  chars = chars_in(last, place)
  if chars.is_empty() { last_char(pieces[..pieces.size - 1], place) } else { chars[chars.size - 1] }
}

spec fn is_word_at(pieces: [Piece], at: Int, place: Neighborhood) -> Bool {
  0 <= at <= pieces.size
    and first_char(pieces[at..], place) is some(char)
    and unicode.is_word_char(char)
}

// Whether nothing comes before piece `at` on its line.
spec fn starts_line(pieces: [Piece], at: Int, place: Neighborhood) -> Bool {
  0 <= at <= pieces.size and ends_line(last_char(pieces[..at], place) else '\n')
}

// Whether piece `at` is a gap that has no letter or digit straight after it.
spec fn closes_at(pieces: [Piece], at: Int, place: Neighborhood) -> Bool {
  0 <= at < pieces.size
    and is_blank_and_optional(pieces[at], place)
    and not is_word_at(pieces, at, place)
}

spec fn after_separators(chars: [Char]) -> [Char] {
  chars[(chars.find_where(char => not is_separator(char)) else chars.size)..]
}

spec fn before_separators(chars: [Char]) -> [Char] {
  chars[..(chars.find_last_where(char => not is_separator(char)) else -1) + 1]
}
