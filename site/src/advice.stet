// Decides which changes to recommend. The search only proposes a place to start, and the proved
// code here has the last word.
import ./campaign { Campaign, owed }
import ./search
import ./version { Choice }

pub fn flipped(choice: Choice, change: Size) -> Choice {
  require change < choice.size
  claim result == choice.with_item_at(change, not choice[change])

  var other = copy choice
  other[change] = not choice[change]
  other
}

spec fn rise(campaign: Campaign, choice: Choice, change: Size) -> Int {
  owed(campaign.mailings, flipped(choice, change)) - owed(campaign.mailings, choice)
}

// Returns how many more segments would be billed if this one change were switched the other way.
pub fn effect(campaign: Campaign, choice: Choice, change: Size) -> Int {
  require change < choice.size
  claim result == rise(campaign, choice, change)

  other = flipped(choice, change)
  var difference = 0
  for at, mailing in campaign.mailings {
    invariant difference
      == owed(campaign.mailings[..at], other) - owed(campaign.mailings[..at], choice)

    if mailing.version.has(change) {
      difference += mailing.billed(other) - mailing.billed(choice)
    } else {
      proof version.ignores_other_changes(mailing.version, choice, other)
    }
  }

  difference
}

// `plan` is the choice to move to, and `stakes` has the `effect` of each change on that.
pub data Advice { plan: Choice, stakes: List<Int> }

pub fn advise(campaign: Campaign, current: Choice) -> Advice {
  require current.size == campaign.changes.size
  claim result.plan.size == current.size and result.stakes.size == current.size

  // Taking the advice lowers the total, if there's any advice to take.
  claim result.plan == current
    or owed(campaign.mailings, result.plan) < owed(campaign.mailings, current)

  // It's never worse than turning everything on, so changes that only pay together are found.
  claim owed(campaign.mailings, result.plan) <= owed(campaign.mailings, search.all_on(campaign))

  // However many changes write a costly character, they can't hide what the others save.
  claim owed(campaign.mailings, result.plan)
    <= owed(campaign.mailings, search.basic_ones_on(campaign))

  // Each change that's recommended is needed: the total would be higher without it.
  claim every change in 0..current.size {
    if result.plan[change] != current[change] { result.stakes[change] > 0 }
  }

  // No single switch would lower the total any further.
  claim every stake in result.stakes { stake >= 0 }
  claim every change in 0..current.size {
    result.stakes[change] == rise(campaign, result.plan, change)
  }

  claim terminates

  proposed = search.cheapest(campaign)
  var plan = if campaign.total(proposed) < campaign.total(current) { proposed } else { current }

  // Each switch lowers the total, or keeps it and asks less of the writer, so this ends.
  loop {
    decreases (owed(campaign.mailings, plan), asked(plan, current))

    spec earlier = plan
    var stakes = List<Int>(), is_settled = true
    for change in 0..current.size {
      invariant if is_settled {
        plan == earlier
      } else {
        owed(campaign.mailings, plan) < owed(campaign.mailings, earlier)
          or (owed(campaign.mailings, plan) == owed(campaign.mailings, earlier)
            and asked(plan, current) < asked(earlier, current))
      }

      invariant stakes.size == change and plan.size == current.size
      invariant if is_settled {
        every seen in 0..change {
          stakes[seen] > 0 or (stakes[seen] == 0 and plan[seen] == current[seen])
        }
      }

      stake = effect(campaign, plan, change)
      stakes.push(stake)
      if stake < 0 or (stake == 0 and plan[change] != current[change]) {
        plan = flipped(plan, change)
        is_settled = false
      }
    }

    if is_settled { return Advice { plan, stakes } }
  }
}

// How many switches the plan asks of the writer.
spec fn asked(plan: Choice, current: Choice) -> Int {
  range_list(0, current.size).count(change => plan.get(change) != current.get(change))
}

// Whether the plan has a change on that could be turned off for free.
pub fn Advice.has_idle_change(self) -> Bool {
  for change, is_on in @plan {
    if is_on and @stakes[change] == 0 { return true }
  }

  false
}

// Two changes may each be idle only because of the other, so they're turned off one at a time.
pub fn without_idle_changes(campaign: Campaign, current: Choice) -> Choice {
  claim result.size == current.size
  claim owed(campaign.mailings, result) <= owed(campaign.mailings, current)

  var kept = copy current
  for change, is_on in current {
    if is_on and effect(campaign, kept, change) <= 0 { kept = flipped(kept, change) }
  }

  kept
}
