// What a message can have filled in: the three standard fields, and then the writer's own.
import json { Json }
import ./neighborhood { Neighborhood }

pub const max_own_fields = 20

// Where a field's values are. One of the writer's own has an id, which outlasts a renaming.
pub type Source = neighborhood | clinic | address | own(Int)
pub Source is Json

// With no braces in a name, no two placeholders can overlap.
pub type Name = Text where not it.has('{') and not it.has('}')

pub data Field { source: Source, name: Name, usual: Text = "" }
pub Field is Json

pub fn Field.placeholder(self) -> Text { "\{{@name}}" }

// What's filled in for this neighborhood.
pub fn Field.value(self, place: Neighborhood) -> Text {
  match @source {
    :neighborhood => place.name
    :clinic => place.clinic
    :address => place.address
    :own(id) => if place.values.get(id) is some(own) and not own.is_blank() { own } else { @usual }
  }
}

const standard: List<Field> = [
  Field { source: :neighborhood, name: "neighborhood" },
  Field { source: :clinic, name: "clinic" },
  Field { source: :address, name: "address" },
]

// An id is never used twice, so no field can come by a removed one's values.
pub type Fields { pub readonly all: List<Field>, next_id: Size }
  claim standard.size <= @all.size <= standard.size + max_own_fields
  claim every at, each in @all {
    if at < standard.size {
      each.source == standard[at].source and each.name == standard[at].name
    } else {
      each.source is :own(id) and id < @next_id
    }
  }
  // No two fields share a placeholder, or their values.
  // allow(slow-guard): there are at most 23.
  claim every later in 0..@all.size {
    every earlier in 0..later {
      @all[earlier].name != @all[later].name and @all[earlier].source != @all[later].source
    }
  }

pub Fields is Json

pub fn Fields.new() -> Fields { Fields { all: standard, next_id: 0 } }

// The writer's own fields, oldest first.
pub fn Fields.own(self) -> [Field] { @all[standard.size..] }
