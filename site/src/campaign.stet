// Every neighborhood's version of a message, and what they cost together.
import ./changes { Change, Finder, Numbering, Policy, are_distinct }
import ./field { Fields }
import ./gap_rule
import ./gaps { ClosedUp }
import ./masks { Masks }
import ./neighborhood { Neighborhood }
import ./template { Piece }
import ./tokens { Phrase }
import ./version { Choice, Version }

// One version, who gets it, and the closed-up pieces that it's made from.
pub data Mailing { place: Neighborhood, closed: ClosedUp, version: Version }

fn Mailing.new(
  pieces: [Piece],
  place: Neighborhood,
  finder: Finder,
  edit numbering: Numbering,
) -> Mailing {
  claim identical(result.place, place) and result.is_of(pieces, finder.phrases)
  claim result.version.follows(finder.policy, numbering.changes)
  claim (old numbering.changes).is_prefix_of(numbering.changes)

  closed = gaps.close_up(pieces, place, finder.phrases)
  masks = Masks { in_field: template.field_mask(closed.pieces, place), spared: closed.spared }
  filled = Version(template.fill(closed.pieces, place), masks, finder, edit numbering)
  Mailing { place, closed, version: filled }
}

// Whether this is the writer's message, with the neighborhood's own values and its gaps closed up.
// The protected fields' values are locked, and nothing else is on their account. What was a link
// or a protected word before a gap was closed stays locked.
pub spec fn Mailing.is_of(self, pieces: [Piece], phrases: [Phrase]) -> Bool {
  @closed == gaps.close_up(pieces, @place, phrases)
    and @version.written == gap_rule.closed_text(pieces, @place, phrases)
    and @version.locks_fields(gap_rule.closed_field_mask(pieces, @place, phrases))
    and @version.locks_spared(@closed.spared)
}

pub fn Mailing.billed(self, choice: [Bool]) -> Int {
  @version.segment_count(choice) * @place.audience
}

// `changes` has those that the policy allows and that could be made in at least one version.
pub type Campaign { pub readonly mailings: List<Mailing>, pub readonly changes: List<Change> }
  claim are_distinct(@changes)

pub fn Campaign.new(
  message: Str,
  fields: Fields,
  places: [Neighborhood],
  policy: Policy,
) -> Campaign {
  // Nobody is left off the bill, or put on it twice.
  claim identical(result.mailings.map(mailing => mailing.place), places)

  // Each neighborhood gets its own version of the message, under the city's own rules.
  spec typed = template.parse(message, fields.all)
  spec phrases = Finder(policy).phrases
  claim every mailing in result.mailings {
    mailing.is_of(typed, phrases) and mailing.version.follows(policy, result.changes)
  }

  // With no change on, that message is sent exactly.
  claim every mailing in result.mailings {
    mailing.version.text([]) == gap_rule.closed_text(typed, mailing.place, phrases)
  }

  pieces = template.parse(message, fields.all)
  finder = Finder(policy)
  var numbering = Numbering(), mailings = List<Mailing>()
  for place in places {
    invariant every mailing in mailings {
      mailing.is_of(pieces, finder.phrases) and mailing.version.follows(policy, numbering.changes)
    }

    spec earlier = numbering.changes
    added = Mailing(pieces, place, finder, edit numbering)
    prove every mailing in mailings { mailing.version.follows(policy, numbering.changes) } by {
      version.keeps_its_numbers(mailing.version, policy, earlier, numbering.changes)
    }

    mailings.push(added)
  }

  Campaign { mailings, changes: numbering.changes }
}

// Returns the number of segments that the city pays for.
pub fn Campaign.total(self, choice: [Bool]) -> Int {
  claim result == owed(@mailings, choice)

  // No choice of changes costs more than the message as it was written.
  claim result <= @mailings.sum(mailing => mailing.version.written_count * mailing.place.audience)

  @mailings.sum(mailing => mailing.billed(choice))
}

pub spec fn owed(mailings: [Mailing], choice: [Bool]) -> Int {
  mailings.sum(mailing => version.counted(mailing.version, choice) * mailing.place.audience)
}

pub fn Campaign.choice_of(self, accepted: [Change]) -> Choice {
  claim result == @changes.map(change => accepted.has(change))

  wanted = Set.of(accepted)
  @changes.map(change => wanted.has(change))
}
