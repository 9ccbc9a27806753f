// Mistakes that would reach people's phones, whatever they cost.
import unicode
import ./campaign { Mailing }
import ./field { Field }
import ./gaps { has_gap, has_space }
import ./neighborhood { Neighborhood }
import ./prose { listed }
import ./protection
import ./template { Piece }
import ./tokens { tokenize }

pub fn find(pieces: [Piece], mailings: [Mailing]) -> List<Text> {
  // Closing a gap can join a field to a link.
  closed_runs = mailings.map(mailing => if has_gap(pieces, mailing.place) {
    some(between_spaces(mailing.closed.pieces))
  } else {
    none
  })

  places = mailings.map(mailing => mailing.place)
  var found = List<Text>()
  for piece in Set.of(pieces) {
    match piece {
      :unknown(text) => found.push("{text} isn't a field, so it would be sent unfilled.")
      :field(field) => found.append(about_field(field, pieces, places, closed_runs))
      :words(_) => {}
    }
  }

  untold = mailings
    .filter(mailing => mailing.version.written.is_blank() and has_gap(pieces, mailing.place))
    .map(mailing => mailing.place)
  if not untold.is_empty() { found.push("{name_some(untold)} would get no text.") }
  found
}

// `closed_runs` has the runs between spaces for each neighborhood that has a gap.
fn about_field(
  field: Field,
  pieces: [Piece],
  places: [Neighborhood],
  closed_runs: [List<List<Piece>>?],
) -> List<Text> {
  var found = List<Text>()
  blank = places.filter(place => field.value(place).is_blank())
  if not blank.is_empty() and not field.is_optional {
    found.push("{field.placeholder()} is blank for {name_some(blank)}.")
  }

  // A link ends at a space, so the rest of the message needn't be filled in for each neighborhood.
  typed_runs = between_spaces(pieces).filter(run => run.has(:field(field)))
  var broken = List<Neighborhood>()
  for at, place in places {
    if not has_space(field.value(place)) { continue }
    runs = closed_runs[at] else typed_runs
    if runs.any(run => run.has(:field(field)) and is_in_link(field, run, place)) {
      broken.push(place)
    }
  }

  if not broken.is_empty() {
    found.push("A space in {field.placeholder()} breaks the link for {name_some(broken)}.")
  }

  found
}

const spaces = ascii_set(" \t\n\r\u{c}")

// Cuts the message at each space that's typed. One in a field's name isn't sent, so it doesn't
// count.
fn between_spaces(pieces: [Piece]) -> List<List<Piece>> {
  var runs: List<List<Piece>> = [[]]
  for piece in pieces {
    if piece is :field(_) {
      runs[runs.size - 1].push(piece)
      continue
    }

    for at, word in piece.written().split_in(spaces) {
      if at > 0 { runs.push([]) }
      runs[runs.size - 1].push(:words(word))
    }
  }

  runs
}

// Fills the field with a word that no message has, to see where that lands.
fn is_in_link(field: Field, pieces: [Piece], place: Neighborhood) -> Bool {
  probe: Text = "zqfieldzq"
  filled =
    pieces.map(piece => if piece == :field(field) { probe } else { as_neighbor(piece, place) })
  link_words(filled.join("")).any(word => word.contains(probe))
}

// Another field may supply the link. One that would only break it stays unfilled, so that the
// fields after it are warned of too, and loses its name, which could have a space or a dot.
fn as_neighbor(piece: Piece, place: Neighborhood) -> Text {
  value = piece.filled(place)
  if piece is :field(_) and has_space(value) and link_words(value).is_empty() {
    `{}`
  } else {
    value
  }
}

// Returns the words and symbols that are in a link.
fn link_words(text: Str) -> List<Text> {
  found = tokenize(text)
  var words = List<Text>()
  for i, is_linked in protection.in_links(found) {
    if is_linked { words.push(found[i].text) }
  }

  words
}

fn name_some(places: [Neighborhood]) -> Text {
  if places.size == 1 { places[0].name } else { "{places[0].name} and {places.size - 1} more" }
}

// Names every neighborhood that has more than one row with the same clinic and address, and the
// same filled in for each of the `used` fields.
pub fn about_repeats(places: [Neighborhood], used: [Field]) -> Text? {
  var groups = Map<List<Text>, List<Text>>()
  for place in places {
    values = [place.name, place.clinic, place.address] + used.map(field => field.value(place))
    alike = values.map(value => unicode.name_key(value))
    groups.get_or_insert(alike, []).push(place.name)
  }

  names = groups.values().filter(group => group.size > 1).map(group => group[0])
  subject = "{try listed(names)} {if names.size == 1 { "is" } else { "are" }}"
  "{subject} repeated, with the same clinic and address. Every row is billed."
}
