// What follows from the draft, and which version is being previewed. To change the draft, a
// view calls edits.stet.
import ../advice { Advice }
import ../campaign { Campaign, Mailing }
import ../money
import ../report
import ../template
import ./edits
import ./saving

// With more neighborhoods than this, the search for savings would slow the typing, so it waits for
// a pause.
const max_advised_at_each_key = 50

pub live message = saving.draft.message
pub live fields = saving.draft.fields
pub live places = saving.draft.places
pub live policy = saving.draft.policy
pub live price = saving.draft.price

pub live pieces = template.parse(@message, @fields.all)
pub live campaign = Campaign(@message, @fields, @places, @policy)
pub live choice = @campaign.choice_of(saving.draft.accepted)
pub live rows = report.rows(@campaign.mailings, @choice, @price)
pub live audience = @places.sum(place => place.audience)
pub live total = @campaign.total(@choice)
pub live written_total = @campaign.total([])

live is_advice_put_off = @places.size > max_advised_at_each_key and edits.is_typing

pub live advised: Advice? = if @is_advice_put_off {
  none
} else {
  advice.advise(@campaign, @choice)
}

pub fn cost_of(segments: Int) -> Text { money.show(money.cost(segments, @price)) }

var previewed_id = 0

live previewed_at = @places.find_where(place => place.id == @previewed_id) else 0
pub live previewed: Mailing? = @campaign.mailings.get(@previewed_at)

pub fn preview(id: Int) { @previewed_id = id }

pub fn step_preview(step: Int) {
  @previewed_id = @places[(@previewed_at + step).floor_mod(@places.size)].id
}
