import json { Json }

// The limit is far above any city's population. It keeps a mistyped number from overflowing a bill.
pub type Audience = Int where 0 <= it <= 100_000_000, "Enter from 0 to 100,000,000 phones."

// `values` has what's been entered for the writer's own fields, by each field's id.
pub data Neighborhood {
  key id: Int,
  name: Text,
  clinic: Text,
  address: Text,
  audience: Audience,
  values: Map<Int, Text> = Map(),
}

pub Neighborhood is Json
