// Every neighborhood's version of a message, and what they cost together.
import ./changes { Change, Finder, Policy }
import ./neighborhood { Neighborhood }
import ./template
import ./version { Choice, Version }

// One version, and who gets it.
pub data Mailing { place: Neighborhood, version: Version }

pub fn Mailing.billed(self, choice: [Bool]) -> Int {
  @version.segment_count(choice) * @place.audience
}

// `changes` has those that the policy allows and that could be made in at least one version.
pub data Campaign { mailings: List<Mailing>, changes: List<Change> }

pub fn Campaign.new(message: Str, places: [Neighborhood], policy: Policy) -> Campaign {
  // Nobody is left off the bill, or put on it twice.
  claim result.mailings.map(mailing => mailing.place) == places

  pieces = template.parse(message)
  finder = Finder(policy)
  var numbers = Map<Change, Size>(), mailings = List<Mailing>()
  for place in places {
    filled = Version(template.fill(pieces, place), finder, edit numbers)
    mailings.push(Mailing { place, version: filled })
  }

  Campaign { mailings, changes: numbers.keys() }
}

// Returns the number of segments that the city pays for.
pub fn Campaign.total(self, choice: [Bool]) -> Int {
  claim result == owed(@mailings, choice)

  @mailings.sum(mailing => mailing.billed(choice))
}

pub spec fn owed(mailings: [Mailing], choice: [Bool]) -> Int {
  mailings.sum(mailing => version.counted(mailing.version, choice) * mailing.place.audience)
}

pub fn Campaign.choice_of(self, accepted: [Change]) -> Choice {
  wanted = Set.of(accepted)
  @changes.map(change => wanted.has(change))
}
