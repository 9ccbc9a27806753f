// Lemmas about filling in a message a stretch at a time.
part of template

// No placeholder spans a cut that's after a closing brace, or before an opening one.
proof fn fills_apart(left: [u8], right: [u8], fields: [Field], place: Neighborhood) {
  require left.is_empty() or left[left.size - 1] == '}' or right.starts_with(`{`)
  claim filled_in(left + right, fields, place)
    == filled_in(left, fields, place) + filled_in(right, fields, place)
  claim field_mask_in(left + right, fields, place)
    == field_mask_in(left, fields, place) + field_mask_in(right, fields, place)
  claim fields_in(left + right, fields) == fields_in(left, fields) + fields_in(right, fields)
  decreases left.size

  if left.is_empty() { return }

  // The first placeholder is the same with or without what follows.
  prove opening_field(left + right, fields) == opening_field(left, fields)
  step = if opening_field(left, fields) is some(field) { field.name.size + 2 } else { 1 }
  fills_apart(left[step..], right, fields, place)
}

// A placeholder needs both braces.
proof fn is_kept(text: [u8], fields: [Field], place: Neighborhood) {
  require not text.has('{') or not text.has('}')
  claim filled_in(text, fields, place) == text
  claim field_mask_in(text, fields, place) == repeated(false, text.size)
  claim fields_in(text, fields).is_empty()
  decreases text.size

  if text.size > 0 { is_kept(text[1..], fields, place) }
}

proof fn fills_braces(name: [u8], text: [u8], fields: [Field], place: Neighborhood) {
  require text == `{` + name + `}` and not name.has('{') and not name.has('}')
  claim filled_in(text, fields, place)
    == if fields.first_where(field => field.name == name) is some(field) {
      value_for(field, place)
    } else {
      text
    }

  claim field_mask_in(text, fields, place)
    == if fields.first_where(field => field.name == name) is some(field) {
      repeated(field.is_protected, value_for(field, place).size)
    } else {
      repeated(false, text.size)
    }

  claim fields_in(text, fields)
    == if fields.first_where(field => field.name == name) is some(field) { [field] } else { [] }

  is_kept(text[1..], fields, place)
  prove every field in fields {
    text.starts_with(`{` + field.name.bytes + `}`) == (field.name == name)
  }
}

// Wherever a field's placeholder stands, it gets that field's value for this neighborhood, and all
// of that is protected just if the field is.
pub proof fn fills_placeholder(
  before: [u8],
  field: Field,
  after: [u8],
  fields: Fields,
  place: Neighborhood,
) {
  require fields.all.has(field)

  spec placeholder = `{` + field.name.bytes + `}`
  spec value = value_for(field, place)
  claim filled_in(before + placeholder + after, fields.all, place)
    == filled_in(before, fields.all, place) + value + filled_in(after, fields.all, place)
  claim field_mask_in(before + placeholder + after, fields.all, place)
    == field_mask_in(before, fields.all, place)
      + repeated(field.is_protected, value.size)
      + field_mask_in(after, fields.all, place)
  claim fields_in(before + placeholder + after, fields.all).has(field)

  fills_apart(before, placeholder, fields.all, place)
  fills_apart(before + placeholder, after, fields.all, place)
  fills_braces(field.name, placeholder, fields.all, place)
}

// A field among the pieces gets its value for this neighborhood, and all of that is protected just
// if the field is, whatever has become of the words round it.
pub proof fn fills_piece(pieces: [Piece], at: Int, field: Field, place: Neighborhood) {
  require 0 <= at < pieces.size and pieces[at] == :field(field)

  spec from = joined(pieces[..at], place).size
  spec value = value_for(field, place)
  claim from + value.size <= joined(pieces, place).size
    and joined(pieces, place)[from..from + value.size] == value
  claim every i in from..from + value.size {
    field_mask_of(pieces, place).get(i) == field.is_protected
  }

  prove pieces == pieces[..at] + [pieces[at]] + pieces[at + 1..]
  mask_fits_text(pieces[..at], place)
}

proof fn mask_fits_text(pieces: [Piece], place: Neighborhood) {
  claim field_mask_of(pieces, place).size == joined(pieces, place).size

  if pieces.size > 0 { mask_fits_text(pieces[..pieces.size - 1], place) }
}

pub proof fn has_its_fields(
  pieces: [Piece],
  message: [u8],
  fields: [Field],
  field: Field,
  place: Neighborhood,
) {
  require stand_for(pieces, message, fields, place)
  claim pieces.has(:field(field)) == fields_in(message, fields).has(field)
}

// Which placeholders are fields goes by the names alone.
pub proof fn parses_alike(message: Str, fields: [Field], others: [Field], place: Neighborhood) {
  require are_namesakes(fields, others, place)
  claim are_alike(parse(message, fields), parse(message, others), place)

  stretches_parse_alike(
    message.split_inclusive('}'),
    parse(message, fields),
    parse(message, others),
    fields,
    others,
    place,
  )
}

pub spec fn are_namesakes(fields: [Field], others: [Field], place: Neighborhood) -> Bool {
  fields.size == others.size and every at, field in fields {
    field.name == others[at].name and is_like(:field(field), :field(others[at]), place)
  }
}

proof fn stretches_parse_alike(
  stretches: [Str],
  one: [Piece],
  other: [Piece],
  fields: [Field],
  others: [Field],
  place: Neighborhood,
) {
  require are_namesakes(fields, others, place)
  require are_parsed(one, stretches, fields) and are_parsed(other, stretches, others)
  claim are_alike(one, other, place)
  decreases stretches.size

  last = stretches.last() else return
  spec earlier = stretches[..stretches.size - 1]
  spec one_before = earlier.flat_map(stretch => parse_stretch(stretch, fields))
  spec other_before = earlier.flat_map(stretch => parse_stretch(stretch, others))
  stretches_parse_alike(earlier, one_before, other_before, fields, others, place)
  stretch_parses_alike(last, fields, others, place)
}

proof fn stretch_parses_alike(stretch: Str, fields: [Field], others: [Field], place: Neighborhood) {
  require are_namesakes(fields, others, place)
  require every i in 0..stretch.size - 1 { stretch[i] != '}' }
  claim are_alike(parse_stretch(stretch, fields), parse_stretch(stretch, others), place)

  name = stretch.cut_last('{').1?.strip_suffix("}") else return
  prove fields.find_where(field => field.name == name)
    == others.find_where(field => field.name == name)
  at = fields.find_where(field => field.name == name) else {
    prove parse_stretch(stretch, fields) == parse_stretch(stretch, others)
    return
  }

  prove fields.first_where(field => field.name == name) == fields[at]
  prove others.first_where(field => field.name == name) == others[at]
  spec one = parse_stretch(stretch, fields)
  spec other = parse_stretch(stretch, others)
  prove one.size == other.size and 1 <= one.size <= 2
  prove one[one.size - 1] == :field(fields[at]) and other[one.size - 1] == :field(others[at])
  prove one.size == 1 or one[0] == other[0]
}
