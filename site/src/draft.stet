// All that the writer has entered. It's saved as one value, and the rest is worked out from it.
import json { Json }
import ./changes { Change, Finder, Policy, are_distinct }
import ./field { Field, Fields, Source }
import ./gap_rule
import ./importing { Imported }
import ./money { Price }
import ./neighborhood { Neighborhood }
import ./refusal { Refusal }
import ./template { filled_in, field_mask_in }

// `accepted` has the changes that are on. One stays there while its word is missing, so that
// retyping the word doesn't turn it off.
pub data Draft {
  message: Text,
  places: List<Neighborhood>,
  policy: Policy,
  price: Price,
  accepted: List<Change> = [],
  fields: Fields = Fields(),
}

pub Draft is Json

pub fn Draft.switch(edit self, change: Change, is_on: Bool) {
  claim @accepted.has(change) == is_on
  claim every other: Change {
    other == change or @accepted.has(other) == (old @accepted).has(other)
  }

  claim identical(self, Draft { ..old self, accepted: @accepted })

  if not is_on {
    @accepted.retain(other => other != change)
  } else if not @accepted.has(change) {
    @accepted.push(change)
  }
}

// Sets each of a campaign's changes as `wanted` says.
pub fn Draft.choose(edit self, changes: [Change], wanted: [Bool]) {
  require wanted.size == changes.size
  proved require are_distinct(changes)
  claim changes.map(change => @accepted.has(change)) == wanted
  claim every other: Change {
    changes.has(other) or @accepted.has(other) == (old @accepted).has(other)
  }

  claim identical(self, Draft { ..old self, accepted: @accepted })

  for number, change in changes { @switch(change, wanted[number]) }
}

fn Draft.unused_id(self) -> Int {
  claim every place in @places { place.id != result }

  (@places.map(place => place.id).max() else -1) + 1
}

// Returns the id that the neighborhood is given.
pub fn Draft.add_place(edit self, place: Neighborhood) -> Int {
  claim @places == old @places + [Neighborhood { ..place, id: result }]
  claim every other in old @places { other.id != result }
  claim identical(self, Draft { ..old self, places: @places })

  id = @unused_id()
  @places.push(Neighborhood { ..place, id })
  id
}

// `opened` is the neighborhood as the writer last saw it. Nothing else is ever overwritten.
pub fn Draft.replace_place(edit self, opened: Neighborhood, edited: Neighborhood) {
  claim fails == not (old @places).has(opened)
  claim if fails { identical(self, old self) } else { @places.has(edited) }
  claim @places.size == old @places.size
    and every at, other in old @places { other == opened or @places[at] == other }
  claim identical(self, Draft { ..old self, places: @places })

  at = @position_of(opened)
  @places[at] = edited
}

pub fn Draft.remove_place(edit self, opened: Neighborhood) {
  claim fails == not (old @places).has(opened)
  claim if fails { identical(self, old self) } else { @places.size == old @places.size - 1 }
  claim every other in old @places { other == opened or @places.has(other) }
  claim identical(self, Draft { ..old self, places: @places })

  @places.remove(@position_of(opened))
}

// An id can't tell if it's still the same neighborhood, since a removed one's may be used again.
fn Draft.position_of(self, opened: Neighborhood) -> Size {
  @places.find(opened) else fail Refusal {
    reason: "This neighborhood has been changed, removed or replaced in another tab. Cancel to see the list as it is now.",
  }
}

// Rewrites the field's placeholders too.
pub fn Draft.rename_field(edit self, source: Source, typed_name: Str) {
  claim if fails { identical(self, old self) }
  claim identical(self, Draft { ..old self, message: @message, fields: @fields })
  claim @fields.all.size == old @fields.all.size
    and every at, each in @fields.all { each == Field { ..(old @fields.all)[at], name: each.name } }

  // Nobody's text changes, whatever their values are, and nor does what's protected in it.
  claim every place: Neighborhood {
    filled_in(@message, @fields.all, place) == filled_in(old @message, old @fields.all, place)
      and field_mask_in(@message, @fields.all, place)
        == field_mask_in(old @message, old @fields.all, place)
  }

  // That holds once the gaps are closed up too.
  spec phrases = Finder(old @policy).phrases
  claim every place: Neighborhood {
    gap_rule.are_written_alike(
      template.parse(@message, @fields.all),
      template.parse(old @message, old @fields.all),
      place,
      phrases,
    )
  }

  var fields = copy @fields
  name = fields.rename(source, typed_name)
  pieces = template.renamed(template.parse(@message, @fields.all), source, name)
  message = pieces.map(piece => piece.written()).join("")
  if template.parse(message, fields.all) != pieces {
    fail Refusal {
      reason: "The message already has \{{name}}, and filling that in would change what's sent. Take it out first.",
    }
  }

  spec before = template.parse(@message, @fields.all)
  prove every place: Neighborhood {
    gap_rule.are_written_alike(pieces, before, place, phrases)
  } by {
    gap_rule.alike_are_written_alike(pieces, before, place, phrases)
  }

  (@message, @fields) = (message, fields)
}

// Its values go with it.
pub fn Draft.remove_field(edit self, source: Source) {
  claim if fails { identical(self, old self) }
  claim identical(self, Draft { ..old self, places: @places, fields: @fields })

  if template.uses(template.parse(@message, @fields.all), source) {
    fail Refusal { reason: "The message uses this field. Take it out of the message first." }
  }

  @fields.remove(source)
  for edit place in @places { place.values.retain((id, _) => source != :own(id)) }
}

// Replaces the neighborhoods, and adds a field for each new column.
pub fn Draft.import_list(edit self, text: Str) -> Imported {
  claim if fails {
    identical(self, old self)
  } else {
    identical(self, Draft { ..old self, places: result.places, fields: result.fields })
  }

  imported = importing.read_list(text, @unused_id(), @fields)
  (@places, @fields) = (imported.places, imported.fields)
  imported
}
