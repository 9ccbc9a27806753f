// Closes up the gap that an optional field leaves in a message where it's blank.
import unicode
import ./field { ends_line }
import ./neighborhood { Neighborhood }
import ./template { Piece }

// What the writer types to set a field apart from its neighbors on a line.
fn is_separator(char: Char) -> Bool {
  char is ',' | '-' | '–' | '—' or (char.is_space() and not ends_line(char))
}

pub fn is_gap(piece: Piece, place: Neighborhood) -> Bool {
  piece is :field(field) and field.is_optional and field.value(place).is_empty()
}

// Returns the same pieces, less the separators that this neighborhood's gaps drop from the words.
pub fn close_up(pieces: [Piece], place: Neighborhood) -> List<Piece> {
  var closed = List<Piece>()
  for at, piece in pieces {
    :words(text) = piece else {
      closed.push(piece)
      continue
    }

    var kept = text[..]
    if at > 0 and opens_with_gap(pieces[at - 1..], place) and is_line_empty(closed, place) {
      kept = unicode.split_prefix_where(kept, is_separator).1
    }

    if opens_with_gap(pieces[at + 1..], place) {
      kept = unicode.split_suffix_where(kept, is_separator).0
    }

    closed.push(:words(kept))
  }

  closed
}

// A gap that has a letter or a digit straight after it stays open, or two words would run together.
fn opens_with_gap(pieces: [Piece], place: Neighborhood) -> Bool {
  first = pieces.first() else return false
  is_gap(first, place) and not opens_with_word(pieces, place)
}

fn opens_with_word(pieces: [Piece], place: Neighborhood) -> Bool {
  for piece in pieces {
    if piece.filled(place).char_list().first() is some(char) { return unicode.is_word_char(char) }
  }

  false
}

// Whether these pieces leave nothing on the line that they end on.
fn is_line_empty(pieces: [Piece], place: Neighborhood) -> Bool {
  for piece in reverse pieces {
    if piece.filled(place).char_list().last() is some(char) { return ends_line(char) }
  }

  true
}
