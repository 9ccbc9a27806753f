// A message as the writer types it, with placeholders such as {clinic}.
import ./neighborhood { Field, Neighborhood }

part proofs/template

// An `unknown` piece is in braces but names no field. It's kept, like any other words.
pub type Piece = words(Text) | field(Field) | unknown(Text)

pub fn Piece.written(self) -> Text {
  match self {
    :words(text) | :unknown(text) => text
    :field(field) => field.placeholder()
  }
}

pub fn Piece.filled(self, place: Neighborhood) -> Text {
  if self is :field(field) { place.value(field) } else { @written() }
}

// The message for one neighborhood, read from left to right: a placeholder gives way to its value,
// and all else is kept.
pub spec fn filled_in(message: [u8], place: Neighborhood) -> [u8] {
  decreases message.size

  if message.is_empty() { return [] }
  if message.starts_with(`{neighborhood}`) {
    return place.name.bytes + filled_in(message[14..], place)
  }

  if message.starts_with(`{clinic}`) { return place.clinic.bytes + filled_in(message[8..], place) }
  if message.starts_with(`{address}`) {
    return place.address.bytes + filled_in(message[9..], place)
  }

  [message[0]] + filled_in(message[1..], place)
}

pub spec fn joined(pieces: [Piece], place: Neighborhood) -> [u8] {
  pieces.flat_map(piece => value_of(piece, place))
}

spec fn value_of(piece: Piece, place: Neighborhood) -> [u8] {
  match piece {
    :words(text) | :unknown(text) => text.bytes
    :field(:neighborhood) => place.name.bytes
    :field(:clinic) => place.clinic.bytes
    :field(:address) => place.address.bytes
  }
}

pub fn parse(message: Str) -> List<Piece> {
  claim every place: Neighborhood { joined(result, place) == filled_in(message, place) }

  stretches = message.split_inclusive('}')
  prove stretches.flat_map(stretch => stretch.bytes) == message
  prove every at in 0..stretches.size - 1 { stretches[at].ends_with("}") }
  var pieces = List<Piece>()
  for at, stretch in stretches {
    invariant every place: Neighborhood {
      joined(pieces, place) == filled_in(stretches[..at].flat_map(each => each.bytes), place)
    }

    spec done = stretches[..at].flat_map(each => each.bytes)
    prove every place: Neighborhood {
      filled_in(done + stretch.bytes, place) == filled_in(done, place) + filled_in(stretch, place)
    } by {
      fills_apart(done, stretch, place)
    }

    pieces.append(parse_stretch(stretch))
  }

  pieces
}

// A stretch has at most one closing brace, which ends it.
fn parse_stretch(stretch: Str) -> List<Piece> {
  proved require every i in 0..stretch.size - 1 { stretch[i] != '}' }
  claim every place: Neighborhood { joined(result, place) == filled_in(stretch, place) }

  (before, after) = stretch.cut_last('{')
  name = after?.strip_suffix("}") else return [:words(stretch)]

  braced: Piece = if Field.from_name(name) is some(field) {
    :field(field)
  } else {
    :unknown("\{{name}}")
  }

  spec tail = "\{{name}}"
  prove stretch == before + tail
  prove every place: Neighborhood {
    filled_in(stretch, place) == before + value_of(braced, place)
  } by {
    fills_apart(before, tail, place)
    is_kept(before, place)
    fills_braces(name, tail, place)
  }

  if before.is_empty() { [braced] } else { [:words(before), braced] }
}

pub fn fill(pieces: [Piece], place: Neighborhood) -> Text {
  claim result == joined(pieces, place)

  pieces.map(piece => piece.filled(place)).join("")
}
