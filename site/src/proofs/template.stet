// Lemmas about filling in a message a stretch at a time.
part of template

// No placeholder spans a cut that's after a closing brace, or before an opening one.
proof fn fills_apart(left: [u8], right: [u8], fields: [Field], place: Neighborhood) {
  require left.is_empty() or left[left.size - 1] == '}' or right.starts_with(`{`)
  claim filled_in(left + right, fields, place)
    == filled_in(left, fields, place) + filled_in(right, fields, place)
  claim protected_in(left + right, fields, place)
    == protected_in(left, fields, place) + protected_in(right, fields, place)
  decreases left.size

  if left.is_empty() { return }

  // The first placeholder is the same with or without what follows.
  prove opening_field(left + right, fields) == opening_field(left, fields)
  step = if opening_field(left, fields) is some(field) { field.name.size + 2 } else { 1 }
  fills_apart(left[step..], right, fields, place)
}

// A placeholder needs both braces.
proof fn is_kept(text: [u8], fields: [Field], place: Neighborhood) {
  require not text.has('{') or not text.has('}')
  claim filled_in(text, fields, place) == text
  claim protected_in(text, fields, place) == repeated(false, text.size)
  decreases text.size

  if text.size > 0 { is_kept(text[1..], fields, place) }
}

proof fn fills_braces(name: [u8], text: [u8], fields: [Field], place: Neighborhood) {
  require text == `{` + name + `}` and not name.has('{') and not name.has('}')
  claim filled_in(text, fields, place)
    == if fields.first_where(field => field.name == name) is some(field) {
      value_for(field, place)
    } else {
      text
    }

  claim protected_in(text, fields, place)
    == if fields.first_where(field => field.name == name) is some(field) {
      repeated(field.is_protected, value_for(field, place).size)
    } else {
      repeated(false, text.size)
    }

  is_kept(text[1..], fields, place)
  prove every field in fields {
    text.starts_with(`{` + field.name.bytes + `}`) == (field.name == name)
  }
}

// Wherever a field's placeholder stands, it gets that field's value for this neighborhood, and all
// of that is protected just if the field is.
pub proof fn fills_placeholder(
  before: [u8],
  field: Field,
  after: [u8],
  fields: Fields,
  place: Neighborhood,
) {
  require fields.all.has(field)

  spec placeholder = `{` + field.name.bytes + `}`
  spec value = value_for(field, place)
  claim filled_in(before + placeholder + after, fields.all, place)
    == filled_in(before, fields.all, place) + value + filled_in(after, fields.all, place)
  claim protected_in(before + placeholder + after, fields.all, place)
    == protected_in(before, fields.all, place)
      + repeated(field.is_protected, value.size)
      + protected_in(after, fields.all, place)

  fills_apart(before, placeholder, fields.all, place)
  fills_apart(before + placeholder, after, fields.all, place)
  fills_braces(field.name, placeholder, fields.all, place)
}
