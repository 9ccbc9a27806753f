// Follows a draft to its rows and its next bill, in the steps that session.stet takes. The page
// never calls this. It's here to be proved, for every draft.
import ./advice
import ./campaign { Campaign }
import ./changes { Change, Finder }
import ./draft { Draft }
import ./field { Field }
import ./gap_rule
import ./gaps
import ./money
import ./protection
import ./report
import ./segments
import ./template
import ./tokens { spelled, tokenize }
import ./verdicts
import ./version

// No phone gets an altered text unless it has fewer segments than the writer's own. The rows are
// what's listed, billed and exported.
pub fn nothing_is_altered_for_nothing(draft: Draft) -> Bool {
  claim result

  campaign = Campaign(draft.message, draft.fields, draft.places, draft.policy)
  rows = report.rows(campaign.mailings, campaign.choice_of(draft.accepted), draft.price)
  phrases = Finder(draft.policy).phrases
  rows.all(row => {
    place = draft.places[row.position]
    closed = gaps.close_up(template.parse(draft.message, draft.fields.all), place, phrases)
    written = template.fill(closed.pieces, place)
    row.text == written or row.segments < segments.split(written.char_list()).parts.size
  })
}

// Each link and protected word of the filled-in message reaches the phone in one piece, whichever
// gaps are closed and whichever changes are on.
pub fn links_and_protected_words_are_sent(
  draft: Draft,
  at: Size,
  start: Size,
  end: Size,
) -> ProofOnly<Bool> {
  require at < draft.places.size and start < end
  claim result

  campaign = Campaign(draft.message, draft.fields, draft.places, draft.policy)
  choice = campaign.choice_of(draft.accepted)
  rows = report.rows(campaign.mailings, choice, draft.price)
  (place, mailing) = (draft.places[at], campaign.mailings[at])
  pieces = template.parse(draft.message, draft.fields.all)
  (found, finder) = (tokenize(template.fill(pieces, place)), Finder(draft.policy))
  phrases = finder.phrases
  (closed, sent) = (gaps.close_up(pieces, place, phrases), mailing.version.text(choice))

  spec is_spared = end <= found.size
    and every i in start..end { protection.is_spared(found, i, phrases) }
  prove if is_spared and gaps.has_gap(pieces, place) {
    sent.contains(spelled(found[start..end]))
  } by {
    gap_rule.spared_are_carried(closed, pieces, place, phrases, found, start, end)
    version.masked_part_is_kept(mailing.version, closed.spared, spelled(found[start..end]), sent)
  }

  prove if is_spared and not gaps.has_gap(pieces, place) {
    sent.contains(spelled(found[start..end]))
  } by {
    prove mailing.version.tokens == found
    protection.spared_are_locked(mailing.version.locks, found, draft.policy.protected, phrases)
    prove every i in start..end { mailing.version.locks[i] != :free }
  }

  proof_only(if is_spared { rows[at].text.contains(spelled(found[start..end])) })
}

// If the message has a protected field's placeholder, each phone gets its own neighborhood's value
// exactly as written, whichever changes are on.
pub fn protected_value_is_sent(
  draft: Draft,
  before: Str,
  field: Field,
  after: Str,
  at: Size,
) -> Bool {
  require draft.fields.all.has(field) and field.is_protected and at < draft.places.size
  require draft.message == before + field.placeholder() + after
  claim result

  campaign = Campaign(draft.message, draft.fields, draft.places, draft.policy)
  choice = campaign.choice_of(draft.accepted)
  rows = report.rows(campaign.mailings, choice, draft.price)
  (place, filled) = (draft.places[at], campaign.mailings[at].version)
  (value, sent) = (field.value(place), filled.text(choice))

  pieces = template.parse(draft.message, draft.fields.all)
  phrases = Finder(draft.policy).phrases
  closed = gaps.close_up(pieces, place, phrases).pieces
  proof template.fills_placeholder(before, field, after, draft.fields, place)
  proof template.has_its_fields(pieces, draft.message, draft.fields.all, field, place)
  spec position = pieces.find(:field(field)) else 0
  spec from = template.joined(closed[..position], place).size
  spec mask = template.field_mask_of(closed, place)
  prove closed[position] == :field(field)
  proof template.fills_piece(closed, position, field, place)
  proof version.masked_bytes_are_kept(filled, mask, from, from + value.size, sent)
  rows[at].text == sent and sent.contains(value)
}

// Switching whether a field is optional changes nothing for a neighborhood that has a value for it,
// whichever other fields are blank there.
pub fn optional_matters_only_where_blank(
  take draft: Draft,
  field: Field,
  is_optional: Bool,
  at: Size,
) -> ProofOnly<Bool> {
  require draft.fields.all.has(field) and at < draft.places.size
  require not field.value(draft.places[at]).is_blank()
  claim result

  (fields, place) = (copy draft.fields.all, copy draft.places[at])
  before = Campaign(draft.message, draft.fields, draft.places, draft.policy).mailings[at]
  draft.fields.set_optional(field.source, is_optional)
  after = Campaign(draft.message, draft.fields, draft.places, draft.policy).mailings[at]

  one = template.parse(draft.message, fields)
  other = template.parse(draft.message, draft.fields.all)
  phrases = Finder(draft.policy).phrases
  closed = gaps.close_up(one, place, phrases).pieces
  other_closed = gaps.close_up(other, place, phrases).pieces
  proof template.parses_alike(draft.message, fields, draft.fields.all, place)
  proof gap_rule.alike_are_written_alike(one, other, place, phrases)
  prove identical(before.place, place) and identical(after.place, place)
  prove template.joined(closed, place) == template.joined(other_closed, place)
  prove template.field_mask_of(closed, place) == template.field_mask_of(other_closed, place)
  prove before.version.written == template.joined(closed, place)
    and before.version.locks_fields(template.field_mask_of(closed, place))
  prove after.version.written == template.joined(closed, place)
    and after.version.locks_fields(template.field_mask_of(closed, place))
  prove after.version.tokens == before.version.tokens
  proof_only(
    after.version.written == before.version.written
      and after.version.in_field == before.version.in_field
  )
}

// A neighborhood that has no optional blank gets the message just as it's filled in.
pub fn only_gaps_are_closed(draft: Draft, at: Size) -> ProofOnly<Bool> {
  require at < draft.places.size
  require draft.fields.all.all(
    field => not (field.is_optional and field.value(draft.places[at]).is_blank())
  )
  claim result

  mailing = Campaign(draft.message, draft.fields, draft.places, draft.policy).mailings[at]
  place = draft.places[at]
  pieces = template.parse(draft.message, draft.fields.all)
  closed = gaps.close_up(pieces, place, Finder(draft.policy).phrases).pieces
  prove every field in draft.fields.all { not template.is_blank_and_optional(:field(field), place) }
  prove every piece in pieces { not template.is_blank_and_optional(piece, place) } by {
    if piece is :field(field) {
      template.has_its_fields(pieces, draft.message, draft.fields.all, field, place)
    }
  }

  prove closed == pieces
  proof_only(
    mailing.version.written == template.filled_in(draft.message, draft.fields.all, mailing.place)
      and mailing.version.locks_fields(
        template.field_mask_in(draft.message, draft.fields.all, mailing.place)
      )
  )
}

// Applying the suggestion gives the total that it promised, and that costs less than before.
pub fn suggestion_is_kept(take draft: Draft) -> Bool {
  claim result

  before = Campaign(draft.message, draft.fields, draft.places, draft.policy)
  current = before.choice_of(draft.accepted)
  plan = advice.advise(before, current).plan
  if plan == current { return true }

  old_cost = money.cost(before.total(current), draft.price)
  draft.choose(before.changes, plan)
  after = Campaign(draft.message, draft.fields, draft.places, draft.policy)
  prove identical(after, before)
  total = after.total(after.choice_of(draft.accepted))
  total == before.total(plan) and money.cost(total, draft.price) < old_cost
}

// The list of changes suggests one only if it saves, and says to turn one off only if it costs.
pub fn verdicts_are_earned(campaign: Campaign, accepted: [Change]) -> Bool {
  claim result

  current = campaign.choice_of(accepted)
  verdicts.lines(campaign, current, advice.advise(campaign, current)).all(line => {
    match line.verdict {
      :suggested => line.saving > 0
      :turn_off => line.saving < 0
      else => true
    }
  })
}
