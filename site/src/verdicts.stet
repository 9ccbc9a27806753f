// What the advice says about each change, as the page lists it.
import fields
import ./advice { Advice }
import ./campaign { Campaign }
import ./changes { Change }

pub type Verdict = suggested | turn_off | in_use | not_needed | no_saving | costs_more

// `stake` is how much the plan's total would rise if this change were switched.
table verdict(is_on: Bool, is_planned: Bool, stake: Int) -> Verdict {
  false | true  | _ => :suggested
  true  | false | _ => :turn_off
  true  | true  | 0 => :not_needed
  true  | true  | _ => :in_use
  false | false | 0 => :no_saving
  false | false | _ => :costs_more
}

// `saving` is the segments that the change saves when the others are as advised. It's negative for
// one that adds some.
pub data Line {
  number: Size,
  change: Change,
  is_on: Bool,
  versions: Int,
  verdict: Verdict,
  saving: Int,
}

pub Line is fields.Fields

pub fn lines(campaign: Campaign, current: [Bool], advised: Advice) -> List<Line> {
  claim result.size == campaign.changes.size
  claim every number, line in result {
    line.change == campaign.changes[number]
      and line.is_on == current[number]
      and (line.verdict == :suggested) == (advised.plan[number] and not current[number])
      and (line.verdict == :turn_off) == (current[number] and not advised.plan[number])
      and line.saving == advised.stakes[number] * if advised.plan[number] { 1 } else { -1 }
  }

  List.filled_by(campaign.changes.size, number => {
    (is_planned, stake) = (advised.plan[number], advised.stakes[number])
    Line {
      number,
      change: campaign.changes[number],
      is_on: current[number],
      versions: campaign.mailings.count(mailing => mailing.version.has(number)),
      verdict: verdict(current[number], is_planned, stake),
      saving: if is_planned { stake } else { -stake },
    }
  })
}
