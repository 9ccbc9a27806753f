// Lemmas about filling in a message a stretch at a time.
part of template

// No placeholder spans a cut that's after a closing brace, or before an opening one.
proof fn fills_apart(left: [u8], right: [u8], place: Neighborhood) {
  require left.is_empty() or left[left.size - 1] == '}' or right.starts_with(`{`)
  claim filled_in(left + right, place) == filled_in(left, place) + filled_in(right, place)
  decreases left.size

  if left.is_empty() { return }

  // The first placeholder is the same with or without what follows.
  prove (left + right).starts_with(`{neighborhood}`) == left.starts_with(`{neighborhood}`)
    and (left + right).starts_with(`{clinic}`) == left.starts_with(`{clinic}`)
    and (left + right).starts_with(`{address}`) == left.starts_with(`{address}`)
  step = if left.starts_with(`{neighborhood}`) {
    14
  } else if left.starts_with(`{clinic}`) {
    8
  } else if left.starts_with(`{address}`) {
    9
  } else {
    1
  }

  fills_apart(left[step..], right, place)
}

// A placeholder needs both braces.
proof fn is_kept(text: [u8], place: Neighborhood) {
  require not text.has('{') or not text.has('}')
  claim filled_in(text, place) == text
  decreases text.size

  if text.size > 0 { is_kept(text[1..], place) }
}

proof fn fills_braces(name: [u8], text: [u8], place: Neighborhood) {
  require text == `{` + name + `}` and not name.has('{') and not name.has('}')
  claim filled_in(text, place)
    == if name == "neighborhood" {
      place.name.bytes
    } else if name == "clinic" {
      place.clinic.bytes
    } else if name == "address" {
      place.address.bytes
    } else {
      text
    }

  is_kept(text[1..], place)
  prove every i in 0..text.size { (text[i] == '}') == (i == text.size - 1) }
  prove text.starts_with(`{neighborhood}`) == (name == "neighborhood")
  prove text.starts_with(`{clinic}`) == (name == "clinic")
  prove text.starts_with(`{address}`) == (name == "address")
}
