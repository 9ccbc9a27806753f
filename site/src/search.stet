// Looks for the choice of changes with the lowest total.
//
// Trying one change at a time finds little, since a version stays in Unicode until its last costly
// character has gone. But most changes can never add a segment, so those are simply all turned on,
// and only the rest have their combinations tried.
import unicode
import ./alphabet
import ./campaign { Campaign, owed }
import ./changes { Change }
import ./version { Choice, Edit, Version }

// Each switch doubles the work, so only this many risky changes can each have their own.
const max_own_switches = 8

pub spec fn all_on(campaign: Campaign) -> Choice { campaign.changes.map(_ => true) }

// Every change is on but those that write a costly character, as "nº" does.
pub spec fn basic_ones_on(campaign: Campaign) -> Choice {
  campaign.changes.map(change => not alphabet.needs_unicode(change.to.chars.remaining()))
}

pub fn cheapest(campaign: Campaign) -> Choice {
  claim result.size == campaign.changes.size
  claim owed(campaign.mailings, result) <= owed(campaign.mailings, all_on(campaign))
  claim owed(campaign.mailings, result) <= owed(campaign.mailings, basic_ones_on(campaign))

  everything = campaign.changes.map(_ => true)
  basic = campaign.changes.map(change => not writes_costly(change))
  var best = if campaign.total(basic) < campaign.total(everything) { basic } else { everything }
  var lowest = campaign.total(best)

  // A tie goes to the later trial, which has more of the risky changes off.
  switches = switches_for(campaign)
  var trial = List.filled(campaign.changes.size, true)
  for combination in reverse 0..(1 << switches.size) {
    for at, switch in switches {
      for change in switch { trial[change] = ((combination >> at) & 1) == 1 }
    }

    total = campaign.total(trial)
    if total <= lowest { (best, lowest) = (copy trial, total) }
  }

  best
}

fn writes_costly(change: Change) -> Bool {
  alphabet.encoding_for(change.to.char_list()) == :unicode
}

// Returns the changes that each switch turns on. If there are too many for one each, the last ones
// share two, and advice.stet then tries them singly. The costly ones are kept apart, since one of
// them can cancel what all the others save.
fn switches_for(campaign: Campaign) -> List<List<Size>> {
  risky = risky_changes(campaign)
  own = if risky.size <= max_own_switches { risky.size } else { max_own_switches - 1 }
  var switches: List<List<Size>> = risky[..own].map(change => [change])
  for is_costly in [false, true] {
    shared = risky[own..].filter(change => writes_costly(campaign.changes[change]) == is_costly)
    if not shared.is_empty() { switches.push(shared) }
  }

  switches
}

// Returns the abbreviations that might add a segment, or get in the way of a better one.
fn risky_changes(campaign: Campaign) -> List<Size> {
  var risky = List<Size>()
  for mailing in campaign.mailings {
    edits =
      mailing.version.edits.filter(each => campaign.changes[each.change].kind == :abbreviation)
    for each in edits {
      if risky.has(each.change) { continue }
      has_rival = edits.count(other => other.start < each.end and each.start < other.end) > 1
      if has_rival or may_take_more_room(each, mailing.version) { risky.push(each.change) }
    }
  }

  risky
}

// For example, "nº" is shorter than "número", but its º is costly.
fn may_take_more_room(abbreviation: Edit, within: Version) -> Bool {
  written = within.tokens[abbreviation.start..abbreviation.end]
  length = written.sum(token => unicode.nfc(token.text).char_count())
  chars = abbreviation.text.char_list()
  chars.size > length or chars.any(char => alphabet.class_of(char) != :plain)
}
