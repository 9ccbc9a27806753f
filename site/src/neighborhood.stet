import json { Json }

// The limit is far above any city's population. It keeps a mistyped number from overflowing a bill.
pub type Audience = Int where 0 <= it <= 100_000_000, "Enter from 0 to 100,000,000 phones."

pub data Neighborhood { key id: Int, name: Text, clinic: Text, address: Text, audience: Audience }
pub Neighborhood is Json

// What a message can have filled in.
pub type Field = neighborhood | clinic | address

pub fn Field.placeholder(self) -> Text { "\{{@name}}" }

pub fn Neighborhood.value(self, field: Field) -> Str {
  match field {
    :neighborhood => @name
    :clinic => @clinic
    :address => @address
  }
}
