// Every neighborhood's version of a message, and what they cost together.
import ./changes { Change, Finder, Numbering, Policy, are_distinct }
import ./field { Fields }
import ./gap_rule
import ./gaps { ClosedUp }
import ./masks { Masks }
import ./neighborhood { Neighborhood }
import ./template
import ./version { Choice, Version }

// One version, who gets it, and the closed-up pieces that it's made from.
pub data Mailing { place: Neighborhood, closed: ClosedUp, version: Version }

pub fn Mailing.billed(self, choice: [Bool]) -> Int {
  @version.segment_count(choice) * @place.audience
}

// `changes` has those that the policy allows and that could be made in at least one version.
pub type Campaign { pub readonly mailings: List<Mailing>, pub readonly changes: List<Change> }
  claim are_distinct(@changes)

pub fn Campaign.new(
  message: Str,
  fields: Fields,
  places: [Neighborhood],
  policy: Policy,
) -> Campaign {
  // Nobody is left off the bill, or put on it twice.
  claim identical(result.mailings.map(mailing => mailing.place), places)

  // Each neighborhood gets the writer's message with its own values and its gaps closed up, under
  // the city's own rules.
  spec typed = template.parse(message, fields.all)
  spec phrases = Finder(policy).phrases
  claim every mailing in result.mailings {
    mailing.version.is_of(
      gap_rule.closed_text(typed, mailing.place, phrases),
      policy,
      result.changes,
    )
  }

  // In each, the protected fields' values are locked, and nothing else is on their account.
  claim every mailing in result.mailings {
    mailing.version.locks_fields(gap_rule.closed_field_mask(typed, mailing.place, phrases))
  }

  // What was a link or a protected word before a gap was closed stays locked.
  claim every mailing in result.mailings {
    mailing.closed == gaps.close_up(typed, mailing.place, phrases)
      and mailing.version.locks_spared(mailing.closed.spared)
  }

  // With no change on, that message is sent exactly.
  claim every mailing in result.mailings {
    mailing.version.text([]) == gap_rule.closed_text(typed, mailing.place, phrases)
  }

  pieces = template.parse(message, fields.all)
  finder = Finder(policy)
  var numbering = Numbering(), mailings = List<Mailing>()
  for place in places {
    invariant every mailing in mailings {
      mailing.version.is_of(
        gap_rule.closed_text(pieces, mailing.place, finder.phrases),
        policy,
        numbering.changes,
      )
    }

    // Adding a version leaves what the earlier ones protect.
    invariant every mailing in mailings {
      mailing.version.locks_fields(
        gap_rule.closed_field_mask(pieces, mailing.place, finder.phrases)
      )
    }

    spec earlier = numbering.changes
    closed = gaps.close_up(pieces, place, finder.phrases)
    filled = Version(
      template.fill(closed.pieces, place),
      Masks { in_field: template.field_mask(closed.pieces, place), spared: closed.spared },
      finder,
      edit numbering,
    )
    prove every mailing in mailings {
      mailing.version.is_of(
        gap_rule.closed_text(pieces, mailing.place, finder.phrases),
        policy,
        numbering.changes,
      )
    } by {
      version.keeps_its_numbers(
        mailing.version,
        gap_rule.closed_text(pieces, mailing.place, finder.phrases),
        policy,
        earlier,
        numbering.changes,
      )
    }

    mailings.push(Mailing { place, closed, version: filled })
  }

  Campaign { mailings, changes: numbering.changes }
}

// Returns the number of segments that the city pays for.
pub fn Campaign.total(self, choice: [Bool]) -> Int {
  claim result == owed(@mailings, choice)

  // No choice of changes costs more than the message as it was written.
  claim result <= @mailings.sum(mailing => mailing.version.written_count * mailing.place.audience)

  @mailings.sum(mailing => mailing.billed(choice))
}

pub spec fn owed(mailings: [Mailing], choice: [Bool]) -> Int {
  mailings.sum(mailing => version.counted(mailing.version, choice) * mailing.place.audience)
}

pub fn Campaign.choice_of(self, accepted: [Change]) -> Choice {
  claim result == @changes.map(change => accepted.has(change))

  wanted = Set.of(accepted)
  @changes.map(change => wanted.has(change))
}
