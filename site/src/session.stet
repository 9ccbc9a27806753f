// The page's state: the saved draft, and what follows from it.
import storage
import ./campaign { Campaign, Mailing }
import ./money { Price }
import ./sample

live saved = storage.slot("draft", sample.vaccination_day())

pub live message = @saved.value.message
pub live places = @saved.value.places
pub live policy = @saved.value.policy
pub live price = @saved.value.price

pub live campaign = Campaign(@message, @places, @policy)
pub live choice = @campaign.choice_of(@saved.value.accepted)
pub live total = @campaign.total(@choice)

pub fn cost_of(segments: Int) -> Text { money.show(money.cost(segments, @price)) }

pub fn type_message(text: Str) { @saved.change(it => it.message = text) }

pub fn set_price(chosen: Price) { @saved.change(it => it.price = chosen) }

var previewed_id = 0

live previewed_at = @places.find_where(place => place.id == @previewed_id) else 0
pub live previewed: Mailing? = @campaign.mailings.get(@previewed_at)

pub fn preview(id: Int) { @previewed_id = id }

pub fn step_preview(step: Int) {
  @previewed_id = @places[(@previewed_at + step).floor_mod(@places.size)].id
}
