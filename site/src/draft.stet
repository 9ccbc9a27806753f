// All that the writer has entered. It's saved as one value, and the rest is worked out from it.
import json { Json }
import ./changes { Change, Policy }
import ./money { Price }
import ./neighborhood { Neighborhood }

// `accepted` has the changes that are on. One stays there while its word is missing, so that
// retyping the word doesn't turn it off.
pub data Draft {
  message: Text,
  places: List<Neighborhood>,
  policy: Policy,
  price: Price,
  accepted: List<Change> = [],
}

pub Draft is Json

pub fn Draft.switch(edit self, change: Change, is_on: Bool) {
  claim @accepted.has(change) == is_on

  if not is_on {
    @accepted.retain(other => other != change)
  } else if not @accepted.has(change) {
    @accepted.push(change)
  }
}

pub fn Draft.unused_id(self) -> Int { (@places.map(place => place.id).max() else -1) + 1 }

// Replaces the neighborhood that has the same id, or else adds this one.
pub fn Draft.put_place(edit self, place: Neighborhood) {
  if @places.find_where(other => other.id == place.id) is some(at) {
    @places[at] = place
  } else {
    @places.push(place)
  }
}
