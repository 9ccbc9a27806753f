// Mistakes that would reach people's phones, whatever they cost.
import ./neighborhood { Field, Neighborhood }
import ./protection
import ./template { Piece }
import ./tokens { tokenize }

pub fn find(message: Str, places: [Neighborhood]) -> List<Text> {
  pieces = template.parse(message)
  var found = List<Text>()
  for piece in Set.of(pieces) {
    match piece {
      :unknown(text) => found.push("{text} isn't a field, so it would be sent unfilled.")
      :field(field) => found.append(about_field(field, pieces, places))
      :words(_) => {}
    }
  }

  found
}

fn about_field(field: Field, pieces: [Piece], places: [Neighborhood]) -> List<Text> {
  var found = List<Text>()
  blank = places.filter(place => place.value(field).is_blank())
  if not blank.is_empty() {
    found.push("{field.placeholder()} is blank for {name_some(blank)}.")
  }

  spaced = places.filter(place => place.value(field).char_list().any(char => char.is_space()))
  if not spaced.is_empty() and is_in_link(field, pieces) {
    found.push("A space in {field.placeholder()} breaks the link for {name_some(spaced)}.")
  }

  found
}

// Fills the field with a word that no message has, to see where that lands.
fn is_in_link(field: Field, pieces: [Piece]) -> Bool {
  probe: Text = "zqfieldzq"
  filled = tokenize(
    pieces.map(piece => if piece == :field(field) { probe } else { piece.written() }).join("")
  )
  for i, lock in protection.link_locks(filled) {
    if lock == :link and filled[i].text.contains(probe) { return true }
  }

  false
}

fn name_some(places: [Neighborhood]) -> Text {
  if places.size == 1 { places[0].name } else { "{places[0].name} and {places.size - 1} more" }
}
