// Mistakes that would reach people's phones, whatever they cost.
import unicode
import ./campaign { Mailing }
import ./field { Field }
import ./neighborhood { Neighborhood }
import ./prose { listed }
import ./protection
import ./template { Piece }
import ./tokens { has_space, tokenize }

// The warnings come in the order of the message's placeholders.
pub fn find(pieces: [Piece], mailings: [Mailing]) -> List<Text> {
  var found = List<Text>()
  for piece in Set.of(pieces) {
    match piece {
      :unknown(text) => found.push("{text} isn't a field, so it would be sent unfilled.")
      :field(field) => found.append(about_field(field, pieces, mailings))
      :words(_) => {}
    }
  }

  untold = mailings
    .filter(mailing => mailing.closed.had_gap and mailing.version.written.is_blank())
    .map(mailing => mailing.place.name)
  if not untold.is_empty() { found.push("{name_some(untold)} would get no text.") }
  found
}

fn about_field(field: Field, pieces: [Piece], mailings: [Mailing]) -> List<Text> {
  typed_runs = runs_with(field, pieces)
  var blank = List<Text>(), broken = List<Text>()
  for mailing in mailings {
    value = field.value(mailing.place)
    if value.is_blank() and not field.is_optional { blank.push(mailing.place.name) }
    if not has_space(value) { continue }

    // Closing a gap can join a field to a link. The other mailings all have the typed pieces.
    is_broken = if mailing.closed.had_gap {
      lands_in_link(field, runs_with(field, mailing.closed.pieces), mailing.place)
    } else {
      lands_in_link(field, typed_runs, mailing.place)
    }

    if is_broken { broken.push(mailing.place.name) }
  }

  var found = List<Text>()
  if not blank.is_empty() {
    found.push("{field.placeholder()} is blank for {name_some(blank)}.")
  }

  if not broken.is_empty() {
    found.push("A space in {field.placeholder()} breaks the link for {name_some(broken)}.")
  }

  found
}

fn name_some(names: [Text]) -> Text {
  if names.size == 1 { names[0] } else { "{names[0]} and {names.size - 1} more" }
}

const spaces = ascii_set(" \t\n\r\u{c}")

// Returns each stretch of the message that has the field, from one typed space to the next. A link
// ends at a space, so the rest needn't be filled in for each neighborhood.
fn runs_with(field: Field, pieces: [Piece]) -> List<List<Piece>> {
  var runs = List<List<Piece>>(), end = 0
  for at, piece in pieces {
    :field(filled) = piece else continue
    if at < end or filled.source != field.source { continue }
    start = (pieces[..at].find_last_where(has_typed_space) else -1) + 1
    end = at + (pieces[at..].find_where(has_typed_space) else pieces.size - at)
    var run = List<Piece>()
    if start > 0 { run.push(last_word(pieces[start - 1].written())) }
    run.extend(pieces[start..end])
    if end < pieces.size { run.push(first_word(pieces[end].written())) }
    runs.push(run)
  }

  runs
}

// A space in a field's name isn't sent, so it doesn't count.
fn has_typed_space(piece: Piece) -> Bool {
  piece is not :field(_) and piece.written().find_in(spaces) is not none
}

fn first_word(text: Str) -> Piece { :words(text.cut_in(spaces).0) }

fn last_word(text: Str) -> Piece {
  words = text.split_in(spaces)
  :words(words[words.size - 1])
}

// Fills the field with a word that no message has, to see where that lands in each run.
fn lands_in_link(field: Field, runs: [List<Piece>], place: Neighborhood) -> Bool {
  probe: Text = "zqfieldzq"
  runs.any(run => {
    filled =
      run.map(piece => if piece == :field(field) { probe } else { as_neighbor(piece, place) })
    link_words(filled.join("")).any(word => word.contains(probe))
  })
}

// Another field may supply the link. One that would only break it stays unfilled, so that the
// fields after it are warned of too, and loses its name, which could have a space or a dot.
fn as_neighbor(piece: Piece, place: Neighborhood) -> Text {
  value = piece.filled(place)
  if piece is :field(_) and has_space(value) and link_words(value).is_empty() {
    `{}`
  } else {
    value
  }
}

// Returns the words and symbols that are in a link.
fn link_words(text: Str) -> List<Text> {
  found = tokenize(text)
  var words = List<Text>()
  for i, is_linked in protection.in_links(found) {
    if is_linked { words.push(found[i].text) }
  }

  words
}

// Names every neighborhood that has more than one row with the same clinic and address, and the
// same filled in for each of the `used` fields.
pub fn about_repeats(places: [Neighborhood], used: [Field]) -> Text? {
  var groups = Map<List<Text>, List<Text>>()
  for place in places {
    values = [place.name, place.clinic, place.address] + used.map(field => field.value(place))
    alike = values.map(value => unicode.name_key(value))
    groups.get_or_insert(alike, []).push(place.name)
  }

  names = groups.values().filter(group => group.size > 1).map(group => group[0])
  subject = "{try listed(names)} {if names.size == 1 { "is" } else { "are" }}"
  "{subject} repeated, with the same clinic and address. Every row is billed."
}
