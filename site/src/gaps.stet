// Closes up the gap that an optional field leaves in a message where it's blank.
//
// gap_rule.stet states the rule for the proofs. `kept_range` claims to give the bytes of its
// `kept_chars`, and each step that it takes to give what the function of the same name does there.
import unicode
import ./field { ends_line }
import ./gap_rule
import ./neighborhood { Neighborhood }
import ./proofs/cuts
import ./protection
import ./template { Piece, is_blank_and_optional, joined }
import ./tokens { Phrase, has_space }

// What the writer types to set a field apart from its neighbors on a line.
pub fn is_separator(char: Char) -> Bool {
  char is ',' | '-' | '–' | '—' or (char.is_space() and not ends_line(char))
}

// What may follow a word with no space between: these marks, and any quotation mark.
pub fn is_closer(char: Char) -> Bool {
  char is '.' | ',' | ';' | ':' | '!' | '?' | '…' | ')' | ']'
    or char is '"' | '\'' | '‘'..='„' | '«' | '»' | '‹' | '›'
}

fn is_gap(piece: Piece, place: Neighborhood) -> Bool {
  claim result == is_blank_and_optional(piece, place)

  piece is :field(field) and field.is_optional and field.value(place).is_empty()
}

pub fn has_gap(pieces: [Piece], place: Neighborhood) -> Bool {
  claim result == pieces.any(piece => is_blank_and_optional(piece, place))

  pieces.any(piece => is_gap(piece, place))
}

// A message's pieces, less the separators that one neighborhood's gaps drop from the words.
pub data ClosedUp {
  had_gap: Bool,
  pieces: List<Piece> = [],
  skipped: List<Size> = [],  // How many bytes each piece lost from its start.
  spared: List<Bool> = [],   // Whether each byte that's left was one that no gap could drop.
}

pub fn close_up(pieces: [Piece], place: Neighborhood, phrases: [Phrase]) -> ClosedUp {
  claim result.had_gap == has_gap(pieces, place)

  spec spared = gap_rule.spared_mask_in(pieces, place, phrases)
  claim if has_gap(pieces, place) {
    gap_rule.is_closed_up(result.pieces, pieces, place, spared)
      and gap_rule.carries_over(result, pieces, place, spared)
  } else {
    result.pieces == pieces
  }

  filled = template.fill(pieces, place)
  if not has_gap(pieces, place) {
    return ClosedUp {
      had_gap: false,
      pieces,
      skipped: List.filled(pieces.size, 0),
      spared: List.filled(filled.size, false),
    }
  }

  close_sparing(pieces, place, protection.spared_mask(filled, phrases))
}

// `spared` is a mask of the filled-in text.
fn close_sparing(pieces: [Piece], place: Neighborhood, spared: [Bool]) -> ClosedUp {
  proved require spared.size == joined(pieces, place).size
  claim result.had_gap and gap_rule.is_closed_up(result.pieces, pieces, place, spared)
  claim gap_rule.carries_over(result, pieces, place, spared)

  var closed = ClosedUp { had_gap: true }, offset = 0
  for at, piece in pieces {
    invariant offset == joined(pieces[..at], place).size
    invariant gap_rule.is_closed_until(at, closed.pieces, pieces, place, spared)
    invariant gap_rule.carries_until(at, closed, pieces, place, spared)

    text = piece.filled(place)
    own = spared[offset..offset + text.size]
    (start, end) = if piece is :words(_) {
      kept_range(text, own, closed.pieces, pieces, at, place)
    } else {
      (0, text.size)
    }

    proof gap_rule.cut_carries_over(at, closed, pieces, place, spared, start, end)
    closed.pieces.push(if piece is :words(_) { :words(text[start..end]) } else { piece })
    closed.skipped.push(start)
    closed.spared.extend(own[start..end])
    offset += text.size
  }

  closed
}

// Returns which bytes of the words at `at` stay. `earlier` has the pieces before them, closed up.
fn kept_range(
  text: Str,
  spared: [Bool],
  earlier: [Piece],
  pieces: [Piece],
  at: Size,
  place: Neighborhood,
) -> (Size, Size) {
  require spared.size == text.size and earlier.size == at and at < pieces.size
  claim result.0 <= result.1 <= text.size
    and text.is_boundary(result.0)
    and text.is_boundary(result.1)
  claim not spared[..result.0].has(true) and not spared[result.1..].has(true)
  claim text[result.0..result.1].chars.remaining()
    == gap_rule.kept_chars(text, spared, earlier, pieces, at, place)

  opens_line = closes_at(pieces, at - 1, place) and starts_line(earlier, at, place)
  head = if opens_line { droppable_start(text, spared) } else { "" }
  var tail = if closes_at(pieces, at + 1, place) { droppable_end(text, spared) } else { "" }
  if has_space(tail) and not only_closers(pieces[at + 1..], place) { tail = "" }
  proof cuts.middle_has_its_chars(text, head, tail)
  (head.size, max(head.size, text.size - tail.size))
}

// A gap that has a letter or a digit straight after it stays open, or two words would run together.
fn closes_at(pieces: [Piece], at: Int, place: Neighborhood) -> Bool {
  claim result == gap_rule.closes_at(pieces, at, place)

  piece = pieces.get(at) else return false
  is_gap(piece, place) and not is_word_at(pieces, at, place)
}

fn is_word_at(pieces: [Piece], at: Size, place: Neighborhood) -> Bool {
  require at <= pieces.size
  claim result == gap_rule.is_word_at(pieces, at, place)

  rest = pieces[at..]
  for i, piece in rest {
    invariant gap_rule.first_char(rest[i..], place) == gap_rule.first_char(rest, place)

    if piece.filled(place).char_list().first() is some(char) { return unicode.is_word_char(char) }
  }

  false
}

// Whether nothing but closers comes before the first space, or the end of the line.
fn only_closers(pieces: [Piece], place: Neighborhood) -> Bool {
  claim result == gap_rule.only_closers(pieces, place)

  for at, piece in pieces {
    invariant gap_rule.only_closers(pieces[at..], place) == gap_rule.only_closers(pieces, place)

    if piece.filled(place).char_list().first_where(char => not is_closer(char)) is some(char) {
      return char.is_space()
    }
  }

  true
}

// Whether nothing comes before piece `at` on its line.
fn starts_line(pieces: [Piece], at: Size, place: Neighborhood) -> Bool {
  require at <= pieces.size
  claim result == gap_rule.starts_line(pieces, at, place)

  earlier = pieces[..at]
  for i, piece in reverse earlier {
    invariant gap_rule.last_char(earlier[..i], place) == gap_rule.last_char(earlier, place)

    if piece.filled(place).char_list().last() is some(char) { return ends_line(char) }
  }

  true
}

fn droppable_start(text: Str, spared: [Bool]) -> Text {
  require spared.size == text.size
  claim result.chars.remaining() == gap_rule.droppable_start(text, spared)
  claim text.starts_with(result) and not spared[..result.size].has(true)

  free = text.first_bytes(spared.find(true) else text.size)
  chars = free.char_list()
  end = chars.find_where(char => not is_separator(char)) else chars.size
  separators = text_of(chars[..end])
  proof cuts.cut_chars_are_cut_text(free, separators, end)
  separators
}

fn droppable_end(text: Str, spared: [Bool]) -> Text {
  require spared.size == text.size
  claim result.chars.remaining() == gap_rule.droppable_end(text, spared)
  claim text.ends_with(result) and not spared[text.size - result.size..].has(true)

  free = text.last_bytes(text.size - 1 - (spared.find_last(true) else -1))
  chars = free.char_list()
  start = (chars.find_last_where(char => not is_separator(char)) else -1) + 1
  separators = text_of(chars[start..])
  proof cuts.cut_chars_are_cut_text(free, separators, start)
  separators
}

fn text_of(chars: [Char]) -> Text {
  claim result.chars.remaining() == chars

  text = Text.from_chars(chars)
  spec read = text.char_list()
  prove read.map(c => Int(u32(c))) == chars.map(c => Int(u32(c)))

  text
}
