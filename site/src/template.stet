// A message as the writer types it, with placeholders such as {clinic}.
import ./neighborhood { Field, Neighborhood }

// An `unknown` piece is in braces but names no field. It's sent as it's written.
pub type Piece = words(Text) | field(Field) | unknown(Text)

pub fn Piece.written(self) -> Text {
  match self {
    :words(text) | :unknown(text) => text
    :field(field) => field.placeholder()
  }
}

pub fn Piece.filled(self, place: Neighborhood) -> Text {
  if self is :field(field) { place.value(field) } else { @written() }
}

pub fn parse(message: Str) -> List<Piece> {
  var pieces = List<Piece>()
  for stretch in message.split_inclusive('}') {
    (before, after) = stretch.cut_last('{')
    name = after?.strip_suffix("}") else {
      pieces.push(:words(stretch))
      continue
    }

    if not before.is_empty() { pieces.push(:words(before)) }
    pieces.push(
      if Field.from_name(name) is some(field) { :field(field) } else { :unknown("\{{name}}") }
    )
  }

  pieces
}

pub fn fill(pieces: [Piece], place: Neighborhood) -> Text {
  pieces.map(piece => piece.filled(place)).join("")
}
