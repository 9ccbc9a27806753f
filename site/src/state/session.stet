// What follows from the draft, and which version is being previewed.
import ../advice { Advice }
import ../campaign { Campaign, Mailing }
import ../changes { Change }
import ../field { Source }
import ../money { Price }
import ../report
import ../template
import ../version { Choice }
import ./edits
import ./saving

// With more neighborhoods than this, the search for savings would slow the typing, so it waits for
// a pause.
const max_advised_at_each_key = 50

pub live message = saving.draft.message
pub live fields = saving.draft.fields
pub live places = saving.draft.places
pub live policy = saving.draft.policy
pub live price = saving.draft.price

pub live pieces = template.parse(@message, @fields.all)
pub live campaign = Campaign(@message, @fields, @places, @policy)
pub live choice = @campaign.choice_of(saving.draft.accepted)
pub live rows = report.rows(@campaign.mailings, @choice, @price)
pub live audience = @places.sum(place => place.audience)
pub live total = @campaign.total(@choice)
pub live written_total = @campaign.total([])

live is_advice_put_off = @places.size > max_advised_at_each_key and edits.is_typing

pub live advised: Advice? = if @is_advice_put_off {
  none
} else {
  advice.advise(@campaign, @choice)
}

pub fn cost_of(segments: Int) -> Text { money.show(money.cost(segments, @price)) }

pub fn choose(wanted: Choice) {
  tested claim @choice == wanted

  changes = copy @campaign.changes
  edits.change(it => it.choose(changes, wanted))
}

pub fn switch(change: Change, is_on: Bool) { edits.change(it => it.switch(change, is_on)) }

pub fn protect(words: Str) { edits.change(it => it.policy.protected.push(words)) }

pub fn protect_field(source: Source, is_protected: Bool) {
  edits.change(it => it.fields.set_protected(source, is_protected))
}

pub fn make_optional(source: Source, is_optional: Bool) {
  edits.change(it => it.fields.set_optional(source, is_optional))
}

pub fn turn_off_all() { edits.change(it => it.accepted.clear()) }

pub fn set_price(chosen: Price) { edits.change(it => it.price = chosen) }

var previewed_id = 0

live previewed_at = @places.find_where(place => place.id == @previewed_id) else 0
pub live previewed: Mailing? = @campaign.mailings.get(@previewed_at)

pub fn preview(id: Int) { @previewed_id = id }

pub fn step_preview(step: Int) {
  @previewed_id = @places[(@previewed_at + step).floor_mod(@places.size)].id
}
