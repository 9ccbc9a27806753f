// Looks for the choice of changes with the lowest total.
//
// Trying one change at a time finds little, since a version stays in Unicode until its last costly
// character has gone. But most changes can never add a segment, so those are simply all turned on,
// and only the rest have their combinations tried.
import unicode
import ./alphabet
import ./campaign { Campaign, owed }
import ./version { Choice, Edit, Version }

// Each switch doubles the work. If there are more risky changes than this, the rest share the last
// switch, and advice.stet then tries them singly.
const max_switches = 8

pub spec fn all_on(campaign: Campaign) -> Choice { campaign.changes.map(_ => true) }

// Every change is on but those that write a costly character, as "nº" does.
pub spec fn basic_ones_on(campaign: Campaign) -> Choice {
  campaign.changes.map(change => not alphabet.needs_unicode(change.to.chars.remaining()))
}

pub fn cheapest(campaign: Campaign) -> Choice {
  claim result.size == campaign.changes.size
  claim owed(campaign.mailings, result) <= owed(campaign.mailings, all_on(campaign))
  claim owed(campaign.mailings, result) <= owed(campaign.mailings, basic_ones_on(campaign))

  risky = risky_changes(campaign)
  switches = min(risky.size, max_switches)
  var trial = List.filled(campaign.changes.size, true)
  var best = copy trial, lowest = Int.max_value()
  for combination in 0..(1 << switches) {
    invariant trial.size == campaign.changes.size and best.size == trial.size
    invariant every change in 0..trial.size { trial[change] or risky.has(change) }
    invariant if lowest == Int.max_value() {
      best == all_on(campaign)
    } else {
      lowest == owed(campaign.mailings, best)
    }

    invariant if combination == 1 << switches {
      lowest <= owed(campaign.mailings, all_on(campaign))
    }

    // The last combination has every switch on.
    spec is_last = combination == (1 << switches) - 1
    for at, change in risky {
      invariant trial.size == campaign.changes.size
      invariant every other in 0..trial.size { trial[other] or risky.has(other) }
      invariant if is_last {
        every other in 0..trial.size { trial[other] or risky[at..].has(other) }
      }

      prove if is_last { ((combination >> min(at, switches - 1)) & 1) == 1 } by { cases switches }
      trial[change] = ((combination >> min(at, switches - 1)) & 1) == 1
    }

    prove if is_last { trial == all_on(campaign) }
    total = campaign.total(trial)
    if total < lowest { (best, lowest) = (copy trial, total) }
  }

  best
}

// Returns the abbreviations that might add a segment, or get in the way of a better one.
fn risky_changes(campaign: Campaign) -> List<Size> {
  var risky = List<Size>()
  for mailing in campaign.mailings {
    edits =
      mailing.version.edits.filter(each => campaign.changes[each.change].kind == :abbreviation)
    for each in edits {
      if risky.has(each.change) { continue }
      has_rival = edits.count(other => other.start < each.end and each.start < other.end) > 1
      if has_rival or may_take_more_room(each, mailing.version) { risky.push(each.change) }
    }
  }

  risky
}

// For example, "nº" is shorter than "número", but its º is costly.
fn may_take_more_room(abbreviation: Edit, within: Version) -> Bool {
  written = within.tokens[abbreviation.start..abbreviation.end]
  length = written.sum(token => unicode.nfc(token.text).char_count())
  chars = abbreviation.text.char_list()
  chars.size > length or chars.any(char => alphabet.class_of(char) != :plain)
}
