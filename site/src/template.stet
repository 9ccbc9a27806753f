// A message as the writer types it, with placeholders such as {clinic}.
import ./field { Field, Fields, Name, Source }
import ./masks { repeated }
import ./neighborhood { Neighborhood }

part proofs/template

// An `unknown` piece is in braces but names no field. It's kept, like any other words.
pub type Piece = words(Text) | field(Field) | unknown(Text)

pub fn Piece.written(self) -> Text {
  match self {
    :words(text) | :unknown(text) => text
    :field(field) => field.placeholder()
  }
}

pub fn Piece.filled(self, place: Neighborhood) -> Text {
  if self is :field(field) { field.value(place) } else { @written() }
}

// The message for one neighborhood, read from left to right: a placeholder gives way to its value,
// and all else is kept.
pub spec fn filled_in(message: [u8], fields: [Field], place: Neighborhood) -> [u8] {
  decreases message.size

  if message.is_empty() { return [] }
  if opening_field(message, fields) is some(field) {
    return value_for(field, place) + filled_in(message[field.name.size + 2..], fields, place)
  }

  [message[0]] + filled_in(message[1..], fields, place)
}

// Whether each byte of the filled-in message is part of a protected field's value.
pub spec fn field_mask_in(message: [u8], fields: [Field], place: Neighborhood) -> [Bool] {
  claim result.size == filled_in(message, fields, place).size
  decreases message.size

  if message.is_empty() { return [] }
  if opening_field(message, fields) is some(field) {
    return repeated(field.is_protected, value_for(field, place).size)
      + field_mask_in(message[field.name.size + 2..], fields, place)
  }

  [false] + field_mask_in(message[1..], fields, place)
}

// The field of each placeholder, in order.
pub spec fn fields_in(message: [u8], fields: [Field]) -> [Field] {
  claim every field in result { fields.has(field) }
  decreases message.size

  if message.is_empty() { return [] }
  field = opening_field(message, fields) else return fields_in(message[1..], fields)
  [field] + fields_in(message[field.name.size + 2..], fields)
}

// The field whose placeholder the message starts with.
spec fn opening_field(message: [u8], fields: [Field]) -> Field? {
  fields.first_where(field => message.starts_with(`{` + field.name.bytes + `}`))
}

// An optional field's blank is filled in as nothing at all.
pub spec fn value_for(field: Field, place: Neighborhood) -> [u8] {
  if field.is_optional and entered(field, place).is_blank() {
    []
  } else {
    entered(field, place).bytes
  }
}

// The neighborhood's own value, or else the usual one.
pub spec fn entered(field: Field, place: Neighborhood) -> Text {
  match field.source {
    :neighborhood => place.name
    :clinic => place.clinic
    :address => place.address
    :own(id) if place.values.has(id) and not place.values[id].is_blank() => place.values[id]
    :own(_) => field.usual
  }
}

pub spec fn is_blank_and_optional(piece: Piece, place: Neighborhood) -> Bool {
  piece is :field(field) and field.is_optional and entered(field, place).is_blank()
}

// Whether two messages differ only in what this neighborhood can't tell, such as a field's name.
pub spec fn are_alike(one: [Piece], other: [Piece], place: Neighborhood) -> Bool {
  one.size == other.size and every at in 0..one.size { is_like(one[at], other[at], place) }
}

pub spec fn is_like(one: Piece, other: Piece, place: Neighborhood) -> Bool {
  one == other
    or (one is :field(field)
      and other is :field(twin)
      and entered(field, place) == entered(twin, place)
      and field.is_protected == twin.is_protected
      and is_blank_and_optional(one, place) == is_blank_and_optional(other, place))
}

pub spec fn joined(pieces: [Piece], place: Neighborhood) -> [u8] {
  pieces.flat_map(piece => value_of(piece, place))
}

spec fn value_of(piece: Piece, place: Neighborhood) -> [u8] {
  match piece {
    :words(text) | :unknown(text) => text.bytes
    :field(field) => value_for(field, place)
  }
}

pub spec fn field_mask_of(pieces: [Piece], place: Neighborhood) -> [Bool] {
  pieces.flat_map(piece => field_mask_for(piece, place))
}

spec fn field_mask_for(piece: Piece, place: Neighborhood) -> [Bool] {
  repeated(piece is :field(field) and field.is_protected, value_of(piece, place).size)
}

spec fn fields_of(pieces: [Piece]) -> [Field] {
  pieces.flat_map(piece => if piece is :field(field) { [field] } else { [] })
}

// Whether the pieces have the message's fields and give its text, with the same parts protected.
pub spec fn stand_for(
  pieces: [Piece],
  message: [u8],
  fields: [Field],
  place: Neighborhood,
) -> Bool {
  joined(pieces, place) == filled_in(message, fields, place)
    and field_mask_of(pieces, place) == field_mask_in(message, fields, place)
    and fields_of(pieces) == fields_in(message, fields)
}

pub fn parse(message: Str, fields: [Field]) -> List<Piece> {
  claim every place: Neighborhood { stand_for(result, message, fields, place) }
  claim are_parsed(result, message.split_inclusive('}'), fields)

  stretches = message.split_inclusive('}')
  prove stretches.flat_map(stretch => stretch.bytes) == message
  prove every at in 0..stretches.size - 1 { stretches[at].ends_with("}") }
  var pieces = List<Piece>()
  for at, stretch in stretches {
    invariant every place: Neighborhood {
      stand_for(pieces, stretches[..at].flat_map(each => each.bytes), fields, place)
    }

    invariant are_parsed(pieces, stretches[..at], fields)

    spec done = stretches[..at].flat_map(each => each.bytes)
    more = parse_stretch(stretch, fields)
    prove every place: Neighborhood {
      stand_for(pieces + more, done + stretch.bytes, fields, place)
    } by {
      fills_apart(done, stretch, fields, place)
    }

    pieces.append(more)
  }

  pieces
}

spec fn are_parsed(pieces: [Piece], stretches: [Str], fields: [Field]) -> Bool {
  (every stretch in stretches {
    (every i in 0..stretch.size - 1 { stretch[i] != '}' })
      and parse_stretch(stretch, fields) returns _
  }) and pieces == stretches.flat_map(stretch => parse_stretch(stretch, fields))
}

// A stretch has at most one closing brace, which ends it.
fn parse_stretch(stretch: Str, fields: [Field]) -> List<Piece> {
  proved require every i in 0..stretch.size - 1 { stretch[i] != '}' }
  claim every place: Neighborhood { stand_for(result, stretch, fields, place) }

  (before, after) = stretch.cut_last('{')
  name = after?.strip_suffix("}") else {
    prove every place: Neighborhood { stand_for([:words(stretch)], stretch, fields, place) } by {
      is_kept(stretch, fields, place)
    }

    return [:words(stretch)]
  }

  braced: Piece = if fields.first_where(field => field.name == name) is some(field) {
    :field(field)
  } else {
    :unknown("\{{name}}")
  }

  spec tail = "\{{name}}"
  prove stretch == before + tail
  prove every place: Neighborhood {
    filled_in(stretch, fields, place) == before + value_of(braced, place)
      and field_mask_in(stretch, fields, place)
        == repeated(false, before.size) + field_mask_for(braced, place)
      and fields_in(stretch, fields) == fields_of([braced])
  } by {
    fills_apart(before, tail, fields, place)
    is_kept(before, fields, place)
    fills_braces(name, tail, fields, place)
  }

  if before.is_empty() { [braced] } else { [:words(before), braced] }
}

pub fn fill(pieces: [Piece], place: Neighborhood) -> Text {
  claim result == joined(pieces, place)

  pieces.map(piece => piece.filled(place)).join("")
}

// Returns whether each byte of what `fill` gives is part of a protected field's value.
pub fn field_mask(pieces: [Piece], place: Neighborhood) -> List<Bool> {
  claim result == field_mask_of(pieces, place)

  var mask = List<Bool>()
  for piece in pieces {
    mask.grow_by(piece.filled(place).size, piece is :field(field) and field.is_protected)
  }

  mask
}

pub fn uses(pieces: [Piece], source: Source) -> Bool {
  pieces.any(piece => piece is :field(field) and field.source == source)
}

// Gives one field's placeholders another name.
pub fn renamed(pieces: [Piece], source: Source, name: Name) -> List<Piece> {
  claim every place: Neighborhood { are_alike(result, pieces, place) }
  claim every place: Neighborhood { joined(result, place) == joined(pieces, place) }
  claim every place: Neighborhood { field_mask_of(result, place) == field_mask_of(pieces, place) }

  pieces.map(piece => match piece {
    :field(field) if field.source == source => Piece.field(Field { ..field, name })
    else => piece
  })
}
