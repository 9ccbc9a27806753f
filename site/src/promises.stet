// Follows a draft to its rows and its next bill, in the steps that session.stet takes. The page
// never calls this. It's here to be proved, for every draft.
import ./advice
import ./campaign { Campaign }
import ./changes { Change }
import ./draft { Draft }
import ./field { Field }
import ./money
import ./report
import ./segments
import ./template
import ./verdicts
import ./version

// No phone gets an altered text unless it has fewer segments than the writer's own. The rows are
// what's listed, billed and exported.
pub fn nothing_is_altered_for_nothing(draft: Draft) -> Bool {
  claim result

  campaign = Campaign(draft.message, draft.fields, draft.places, draft.policy)
  rows = report.rows(campaign.mailings, campaign.choice_of(draft.accepted), draft.price)
  rows.all(row => {
    written =
      template.fill(template.parse(draft.message, draft.fields.all), draft.places[row.position])
    row.text == written or row.segments < segments.split(written.char_list()).parts.size
  })
}

// If the message has a protected field's placeholder, each phone gets its own neighborhood's value
// exactly as written, whichever changes are on.
pub fn protected_value_is_sent(
  draft: Draft,
  before: Str,
  field: Field,
  after: Str,
  at: Size,
) -> Bool {
  require draft.fields.all.has(field) and field.is_protected and at < draft.places.size
  require draft.message == before + field.placeholder() + after
  claim result

  campaign = Campaign(draft.message, draft.fields, draft.places, draft.policy)
  choice = campaign.choice_of(draft.accepted)
  rows = report.rows(campaign.mailings, choice, draft.price)
  (place, filled) = (draft.places[at], campaign.mailings[at].version)
  (value, sent) = (field.value(place), filled.text(choice))

  spec from = template.filled_in(before, draft.fields.all, place).size
  spec flags = template.protected_in(draft.message, draft.fields.all, place)
  proof template.fills_placeholder(before, field, after, draft.fields, place)
  proof version.flagged_bytes_are_kept(filled, flags, from, from + value.size, sent)
  rows[at].text == sent and sent.contains(value)
}

// Applying the suggestion gives the total that it promised, and that costs less than before.
pub fn suggestion_is_kept(take draft: Draft) -> Bool {
  claim result

  before = Campaign(draft.message, draft.fields, draft.places, draft.policy)
  current = before.choice_of(draft.accepted)
  plan = advice.advise(before, current).plan
  if plan == current { return true }

  old_cost = money.cost(before.total(current), draft.price)
  draft.choose(before.changes, plan)
  after = Campaign(draft.message, draft.fields, draft.places, draft.policy)
  prove identical(after, before)
  total = after.total(after.choice_of(draft.accepted))
  total == before.total(plan) and money.cost(total, draft.price) < old_cost
}

// The list of changes suggests one only if it saves, and says to turn one off only if it costs.
pub fn verdicts_are_earned(campaign: Campaign, accepted: [Change]) -> Bool {
  claim result

  current = campaign.choice_of(accepted)
  verdicts.lines(campaign, current, advice.advise(campaign, current)).all(line => {
    match line.verdict {
      :suggested => line.saving > 0
      :turn_off => line.saving < 0
      else => true
    }
  })
}
