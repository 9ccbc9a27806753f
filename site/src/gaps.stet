// Closes up the gap that an optional field leaves in a message where it's blank.
import unicode
import ./field { ends_line }
import ./masks { has_masked, is_masked_at, keeps_masked }
import ./neighborhood { Neighborhood }
import ./protection
import ./template { Piece, are_alike, is_blank_and_optional, is_like, joined }
import ./tokens { Phrase, Token, spelled, tokenize }

part proofs/gaps

// What the writer types to set a field apart from its neighbors on a line.
fn is_separator(char: Char) -> Bool {
  char is ',' | '-' | '–' | '—' or (char.is_space() and not ends_line(char))
}

// What may follow a word with no space between: these marks, and any quotation mark.
fn is_closer(char: Char) -> Bool {
  char is '.' | ',' | ';' | ':' | '!' | '?' | '…' | ')' | ']'
    or char is '"' | '\'' | '‘'..='„' | '«' | '»' | '‹' | '›'
}

fn is_gap(piece: Piece, place: Neighborhood) -> Bool {
  claim result == is_blank_and_optional(piece, place)

  piece is :field(field) and field.is_optional and field.value(place).is_empty()
}

pub fn has_gap(pieces: [Piece], place: Neighborhood) -> Bool {
  claim result == pieces.any(piece => is_blank_and_optional(piece, place))

  pieces.any(piece => is_gap(piece, place))
}

// A message's pieces, less the separators that one neighborhood's gaps drop from the words.
pub data ClosedUp {
  pieces: List<Piece> = [],
  skipped: List<Size> = [],  // How many bytes each piece lost from its start.
  spared: List<Bool> = [],   // Whether each byte that's left was one that no gap could drop.
}

pub fn close_up(pieces: [Piece], place: Neighborhood, phrases: [Phrase]) -> ClosedUp {
  claim if has_gap(pieces, place) {
    is_closed_up(result.pieces, pieces, place, spared_mask_in(pieces, place, phrases))
      and carries_over(result, pieces, place, spared_mask_in(pieces, place, phrases))
  } else {
    result.pieces == pieces
  }

  filled = template.fill(pieces, place)
  if not has_gap(pieces, place) {
    return ClosedUp {
      pieces,
      skipped: List.filled(pieces.size, 0),
      spared: List.filled(filled.size, false),
    }
  }

  close_sparing(pieces, place, protection.spared_mask(filled, phrases))
}

// `spared` is a mask of the filled-in text.
fn close_sparing(pieces: [Piece], place: Neighborhood, spared: [Bool]) -> ClosedUp {
  proved require spared.size == joined(pieces, place).size
  claim is_closed_up(result.pieces, pieces, place, spared)
  claim carries_over(result, pieces, place, spared)

  var closed = ClosedUp {}, offset = 0
  for at, piece in pieces {
    invariant offset == joined(pieces[..at], place).size
    invariant closed.spared.size == joined(closed.pieces, place).size
    invariant closed.pieces.size == at and every i in 0..at {
      is_closed_at(closed.pieces, pieces, i, place, mask_of_piece(pieces, i, place, spared))
    }

    invariant keeps_masked(
      joined(pieces, place),
      spared,
      joined(closed.pieces, place) + joined(pieces[at..], place),
      closed.spared + spared[offset..],
    )

    text = piece.filled(place)
    own = spared[offset..offset + text.size]
    (start, end) = if piece is :words(_) {
      kept_range(text, own, closed.pieces, pieces, at, place)
    } else {
      (0, text.size)
    }

    proof masks.cuts_keep_masked(
      joined(pieces, place),
      spared,
      joined(closed.pieces, place),
      closed.spared,
      text,
      own,
      joined(pieces[at + 1..], place),
      spared[offset + text.size..],
      start,
      end,
    )
    closed.pieces.push(if piece is :words(_) { :words(text[start..end]) } else { piece })
    closed.skipped.push(start)
    closed.spared.extend(own[start..end])
    offset += text.size
  }

  closed
}

// Returns which bytes of the words at `at` stay. `earlier` has the pieces before them, closed up.
fn kept_range(
  text: Str,
  spared: [Bool],
  earlier: [Piece],
  pieces: [Piece],
  at: Size,
  place: Neighborhood,
) -> (Size, Size) {
  require spared.size == text.size and earlier.size == at and at < pieces.size
  claim result.0 <= result.1 <= text.size
    and text.is_boundary(result.0)
    and text.is_boundary(result.1)
  claim not spared[..result.0].has(true) and not spared[result.1..].has(true)
  claim text[result.0..result.1].chars.remaining()
    == kept_chars(text, spared, earlier, pieces, at, place)

  opens_line = at > 0 and opens_with_gap(pieces[at - 1..], place) and is_line_empty(earlier, place)
  head = if opens_line { leading_separators(text, spared) } else { "" }
  after = pieces[at + 1..]
  var tail = if opens_with_gap(after, place) { trailing_separators(text, spared) } else { "" }
  if has_space(tail) and not opens_with_closers(after, place) { tail = "" }
  proof middle_has_its_chars(text, head, tail)
  (head.size, max(head.size, text.size - tail.size))
}

fn leading_separators(text: Str, spared: [Bool]) -> Text {
  require spared.size == text.size
  claim result.chars.remaining() == droppable_start(text, spared)
  claim text.starts_with(result) and not spared[..result.size].has(true)

  free = text.first_bytes(spared.find(true) else text.size)
  chars = free.char_list()
  end = chars.find_where(char => not is_separator(char)) else chars.size
  separators = text_of(chars[..end])
  proof cut_chars_are_cut_text(free, separators, end)
  separators
}

fn trailing_separators(text: Str, spared: [Bool]) -> Text {
  require spared.size == text.size
  claim result.chars.remaining() == droppable_end(text, spared)
  claim text.ends_with(result) and not spared[text.size - result.size..].has(true)

  free = text.last_bytes(text.size - 1 - (spared.find_last(true) else -1))
  chars = free.char_list()
  start = (chars.find_last_where(char => not is_separator(char)) else -1) + 1
  separators = text_of(chars[start..])
  proof cut_chars_are_cut_text(free, separators, start)
  separators
}

pub fn has_space(text: Str) -> Bool { text.char_list().any(char => char.is_space()) }

fn text_of(chars: [Char]) -> Text {
  claim result.chars.remaining() == chars

  text = Text.from_chars(chars)
  spec read = text.char_list()
  prove read.map(c => Int(u32(c))) == chars.map(c => Int(u32(c)))

  text
}

// A gap that has a letter or a digit straight after it stays open, or two words would run together.
fn opens_with_gap(pieces: [Piece], place: Neighborhood) -> Bool {
  claim result == closes_at(pieces, 0, place)

  first = pieces.first() else return false
  is_gap(first, place) and not opens_with_word(pieces, place)
}

fn opens_with_word(pieces: [Piece], place: Neighborhood) -> Bool {
  claim result == is_word_at(pieces, 0, place)

  for at, piece in pieces {
    invariant first_char(pieces[at..], place) == first_char(pieces, place)

    if piece.filled(place).char_list().first() is some(char) { return unicode.is_word_char(char) }
  }

  false
}

// Whether nothing but closers comes before the first space, or the end of the line.
fn opens_with_closers(pieces: [Piece], place: Neighborhood) -> Bool {
  claim result == only_closers(pieces, place)

  for at, piece in pieces {
    invariant only_closers(pieces[at..], place) == only_closers(pieces, place)

    if piece.filled(place).char_list().first_where(char => not is_closer(char)) is some(char) {
      return char.is_space()
    }
  }

  true
}

// Whether these pieces leave nothing on the line that they end on.
fn is_line_empty(pieces: [Piece], place: Neighborhood) -> Bool {
  claim result == starts_line(pieces, pieces.size, place)

  for at, piece in reverse pieces {
    invariant last_char(pieces[..at], place) == last_char(pieces, place)

    if piece.filled(place).char_list().last() is some(char) { return ends_line(char) }
  }

  true
}

// A neighborhood's text as written.
pub spec fn closed_text(pieces: [Piece], place: Neighborhood, phrases: [Phrase]) -> [u8] {
  joined(close_up(pieces, place, phrases).pieces, place)
}

// Whether each byte of that text is part of a protected field's value.
pub spec fn closed_field_mask(pieces: [Piece], place: Neighborhood, phrases: [Phrase]) -> [Bool] {
  template.field_mask_of(close_up(pieces, place, phrases).pieces, place)
}

pub spec fn are_written_alike(
  one: [Piece],
  other: [Piece],
  place: Neighborhood,
  phrases: [Phrase],
) -> Bool {
  closed_text(one, place, phrases) == closed_text(other, place, phrases)
    and closed_field_mask(one, place, phrases) == closed_field_mask(other, place, phrases)
}

// Whether each byte of the filled-in text is part of a link or a protected word.
pub spec fn spared_mask_in(pieces: [Piece], place: Neighborhood, phrases: [Phrase]) -> [Bool] {
  text = joined(pieces, place)

  // A proof's text has no limit, but no program can hold one that's longer than this.
  if text.size > Size.max_items() or not is_utf8(text) { return [] }
  protection.spared_mask_of(tokenize(text), phrases)
}

// Whether each stretch of spared bytes is still there in one piece, and still masked.
pub spec fn carries_over(
  closed: ClosedUp,
  pieces: [Piece],
  place: Neighborhood,
  spared: [Bool],
) -> Bool {
  keeps_masked(joined(pieces, place), spared, joined(closed.pieces, place), closed.spared)
}

pub spec fn is_closed_up(
  closed: [Piece],
  pieces: [Piece],
  place: Neighborhood,
  spared: [Bool],
) -> Bool {
  closed.size == pieces.size
    and spared.size == joined(pieces, place).size
    and every at in 0..pieces.size {
      is_closed_at(closed, pieces, at, place, mask_of_piece(pieces, at, place, spared))
    }
}

spec fn mask_of_piece(pieces: [Piece], at: Int, place: Neighborhood, spared: [Bool]) -> [Bool] {
  require 0 <= at < pieces.size and spared.size == joined(pieces, place).size

  spared[joined(pieces[..at], place).size..joined(pieces[..at + 1], place).size]
}

// Only typed words lose anything.
spec fn is_closed_at(
  closed: [Piece],
  pieces: [Piece],
  at: Int,
  place: Neighborhood,
  spared: [Bool],
) -> Bool {
  require 0 <= at < closed.size and at < pieces.size

  :words(text) = pieces[at] else return closed[at] == pieces[at]
  closed[at] is :words(_)
    and chars_in(closed[at], place) == kept_chars(text, spared, closed[..at], pieces, at, place)
}

// Words lose their start to a gap that has nothing left before it on its line, and their end to a
// gap that follows. If that end has a space, only closers may follow the gap.
spec fn kept_chars(
  text: Str,
  spared: [Bool],
  earlier: [Piece],
  pieces: [Piece],
  at: Int,
  place: Neighborhood,
) -> [Char] {
  require 0 <= at < pieces.size

  (typed, tail) = (text.chars.remaining(), droppable_end(text, spared))
  drops_start = closes_at(pieces, at - 1, place) and starts_line(earlier, at, place)
  drops_end = closes_at(pieces, at + 1, place)
    and (not tail.any(char => char.is_space()) or only_closers(pieces[at + 1..], place))
  start = if drops_start { droppable_start(text, spared).size } else { 0 }
  end = if drops_end { max(start, typed.size - tail.size) } else { typed.size }
  typed[start..end]
}

// The characters that a piece is filled in with.
spec fn chars_in(piece: Piece, place: Neighborhood) -> [Char] {
  match piece {
    :words(text) | :unknown(text) => text.chars.remaining()
    :field(_) if is_blank_and_optional(piece, place) => []
    :field(field) => template.entered(field, place).chars.remaining()
  }
}

spec fn first_char(pieces: [Piece], place: Neighborhood) -> Char? {
  first = try pieces.first()
  chars = chars_in(first, place)
  if chars.is_empty() { first_char(pieces[1..], place) } else { chars[0] }
}

spec fn last_char(pieces: [Piece], place: Neighborhood) -> Char? {
  last = try pieces.last()
  chars = chars_in(last, place)
  if chars.is_empty() { last_char(pieces[..pieces.size - 1], place) } else { chars[chars.size - 1] }
}

spec fn is_word_at(pieces: [Piece], at: Int, place: Neighborhood) -> Bool {
  0 <= at <= pieces.size
    and first_char(pieces[at..], place) is some(char)
    and unicode.is_word_char(char)
}

spec fn only_closers(pieces: [Piece], place: Neighborhood) -> Bool {
  first = pieces.first() else return true
  other = chars_in(first, place).first_where(char => not is_closer(char))
  if other is some(char) { char.is_space() } else { only_closers(pieces[1..], place) }
}

// Whether nothing comes before piece `at` on its line.
spec fn starts_line(pieces: [Piece], at: Int, place: Neighborhood) -> Bool {
  0 <= at <= pieces.size and ends_line(last_char(pieces[..at], place) else '\n')
}

// Whether piece `at` is a gap that has no letter or digit straight after it.
spec fn closes_at(pieces: [Piece], at: Int, place: Neighborhood) -> Bool {
  0 <= at < pieces.size
    and is_blank_and_optional(pieces[at], place)
    and not is_word_at(pieces, at, place)
}

// The separators that the text starts with, up to its first spared byte.
spec fn droppable_start(text: Str, spared: [Bool]) -> [Char] {
  claim result.is_prefix_of(text.chars.remaining()) and result.all(is_separator)

  end = min(spared.find(true) else text.size, text.size)
  chars = chars_before(text, end)
  chars[..(chars.find_where(char => not is_separator(char)) else chars.size)]
}

// The separators that the text ends with, after its last spared byte.
spec fn droppable_end(text: Str, spared: [Bool]) -> [Char] {
  claim ends_with(text.chars.remaining(), result) and result.all(is_separator)

  start = min((spared.find_last(true) else -1) + 1, text.size)
  chars = chars_after(text, start)
  chars[(chars.find_last_where(char => not is_separator(char)) else -1) + 1..]
}

spec fn chars_before(text: Str, end: Int) -> [Char] {
  require 0 <= end <= text.size
  claim result.is_prefix_of(text.chars.remaining())

  if text.size > Size.max_items() { return [] }
  part = text.first_bytes(end)
  proof cut_has_its_chars(text, part.size)
  part.chars.remaining()
}

spec fn chars_after(text: Str, start: Int) -> [Char] {
  require 0 <= start <= text.size
  claim ends_with(text.chars.remaining(), result)

  if text.size > Size.max_items() { return [] }
  part = text.last_bytes(text.size - start)
  proof cut_has_its_chars(text, text.size - part.size)
  part.chars.remaining()
}

spec fn ends_with(chars: [Char], last: [Char]) -> Bool {
  last.size <= chars.size and last == chars[chars.size - last.size..]
}
