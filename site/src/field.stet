// What a message can have filled in: the three standard fields, and then the writer's own.
import json { Json }
import unicode
import ./headings { key_of, known_headings, message_headings }
import ./neighborhood { Neighborhood }
import ./refusal { Refusal }

pub const max_own_fields = 20
const max_name_length = 40

// Where a field's values are. One of the writer's own has an id, which outlasts a renaming.
pub type Source = neighborhood | clinic | address | own(Int)
pub Source is Json

// With no braces in a name, no two placeholders can overlap.
pub type Name = Text where not it.has('{') and not it.has('}')

pub data Field {
  source: Source,
  name: Name,
  usual: Text = "",
  is_protected: Bool = false,
  is_optional: Bool = false,
}

pub Field is Json

pub fn Field.placeholder(self) -> Text { "\{{@name}}" }

// What's filled in for this neighborhood.
pub fn Field.value(self, place: Neighborhood) -> Text {
  value = match @source {
    :neighborhood => place.name
    :clinic => place.clinic
    :address => place.address
    :own(id) => if place.values.get(id) is some(own) and not own.is_blank() { own } else { @usual }
  }

  // A blank may be a no-break space, which would be left in the gap.
  if @is_optional and value.is_blank() { "" } else { value }
}

const standard: List<Field> = [
  Field { source: :neighborhood, name: "neighborhood" },
  Field { source: :clinic, name: "clinic" },
  Field { source: :address, name: "address" },
]

// A removed field's id isn't used again, so no other field can come by its values.
pub type Fields { pub readonly all: List<Field>, next_id: Size }
  claim standard.size <= @all.size <= standard.size + max_own_fields
  claim every at, each in @all {
    if at < standard.size {
      each.source == standard[at].source and each.name == standard[at].name
    } else {
      each.source is :own(id) and id < @next_id
    }
  }
  // No two fields share a placeholder, or their values.
  // allow(slow-guard): there are at most 23.
  claim every later in 0..@all.size {
    every earlier in 0..later {
      @all[earlier].name != @all[later].name and @all[earlier].source != @all[later].source
    }
  }

pub Fields is Json

pub fn Fields.new() -> Fields { Fields { all: standard, next_id: 0 } }

// The writer's own fields, oldest first.
pub fn Fields.own(self) -> [Field] { @all[standard.size..] }

// The field that has this name, ignoring case and accents.
pub fn Fields.named(self, name: Str) -> Field? {
  @all.first_where(each => key_of(each.name) == key_of(name))
}

// Returns the name without the spaces round it, unless no field could have it.
pub fn read_name(typed: Str) -> Name {
  text = unicode.trim(typed)
  if key_of(text).is_blank() { fail Refusal { reason: "Give the field a name." } }
  if text.char_count() > max_name_length {
    fail Refusal { reason: "A name can have up to {max_name_length} characters." }
  }

  if text.char_list().any(ends_line) { fail Refusal { reason: "A name has to be on one line." } }
  if known_headings.has(key_of(text)) {
    fail Refusal { reason: "“{text}” is a heading that import already knows." }
  }

  if message_headings.has(key_of(text)) {
    fail Refusal { reason: "“{text}” is one of the export's headings." }
  }

  Name.of(text) else fail Refusal { reason: "A name can't have braces." }
}

pub fn ends_line(char: Char) -> Bool { char is '\n'..='\r' | '\u{85}' | '\u{2028}' | '\u{2029}' }

pub fn Fields.add(edit self, typed_name: Str, usual: Str = "") -> Field {
  claim if fails { identical(self, old self) } else { @all == old @all + [result] }

  if @own().size == max_own_fields {
    fail Refusal { reason: "You can have up to {max_own_fields} fields. Remove one first." }
  }

  name = read_name(typed_name)
  if @named(name) is some(other) { fail taken_by(other) }
  added = Field { source: :own(@next_id), name, usual }
  @next_id += 1
  @all.push(added)
  added
}

// Returns the name as it's kept. The field may take its own in another spelling.
pub fn Fields.rename(edit self, source: Source, typed_name: Str) -> Name {
  claim if fails {
    identical(self, old self)
  } else {
    @all == (old @all).map(each => if each.source == source {
      Field { ..each, name: result }
    } else {
      each
    })
  }

  at = @position_of_own(source)
  name = read_name(typed_name)
  if @all.first_where(each => each.source != source and key_of(each.name) == key_of(name))
      is some(other) {
    fail taken_by(other)
  }

  @all[at].name = name
  name
}

pub fn Fields.remove(edit self, source: Source) {
  claim if fails {
    identical(self, old self)
  } else {
    every each: Field {
      @all.has(each) == ((old @all).has(each) and each.source != source)
    }
  }

  @all.remove(@position_of_own(source))
}

// Another tab may have removed the field while its form was open.
fn Fields.position_of_own(self, source: Source) -> Size {
  at = @own().find_where(each => each.source == source)
    else fail Refusal { reason: "That field has been removed." }
  standard.size + at
}

// Fails unless the field still has the name and the usual value that its form was opened with.
pub fn Fields.check_unchanged(self, opened: Field) {
  now = @all[@position_of_own(opened.source)]
  if now.name != opened.name or now.usual != opened.usual {
    fail Refusal { reason: "This field was changed in another tab. Cancel, and open it again." }
  }
}

fn taken_by(other: Field) -> Refusal {
  Refusal { reason: "There's already a field called “{other.name}”." }
}

pub fn Fields.set_usual(edit self, source: Source, usual: Str) {
  for edit each in @all {
    if each.source == source { each.usual = usual }
  }
}

pub fn Fields.set_protected(edit self, source: Source, is_protected: Bool) {
  claim @all == (old @all).map(each => if each.source == source {
    Field { ..each, is_protected }
  } else {
    each
  })

  for edit each in @all {
    if each.source == source { each.is_protected = is_protected }
  }
}

pub fn Fields.set_optional(edit self, source: Source, is_optional: Bool) {
  claim @all == (old @all).map(each => if each.source == source {
    Field { ..each, is_optional }
  } else {
    each
  })

  for edit each in @all {
    if each.source == source { each.is_optional = is_optional }
  }
}
