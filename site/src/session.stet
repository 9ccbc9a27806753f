// The page's state: the saved draft, and what follows from it.
import storage
import ./advice { Advice }
import ./campaign { Campaign, Mailing }
import ./changes { Change }
import ./money { Price }
import ./report
import ./sample
import ./version { Choice }

// With more neighborhoods than this, the search for savings would slow the typing, so it waits for
// a pause.
const max_advised_at_each_key = 50

const typing_pause = 600ms

live saved = storage.slot("draft", sample.vaccination_day())

pub live message = @saved.value.message
pub live places = @saved.value.places
pub live policy = @saved.value.policy
pub live price = @saved.value.price

pub live campaign = Campaign(@message, @places, @policy)
pub live choice = @campaign.choice_of(@saved.value.accepted)
pub live rows = report.rows(@campaign.mailings, @choice, @price)
pub live audience = @places.sum(place => place.audience)
pub live total = @campaign.total(@choice)
pub live written_total = @campaign.total([])

live is_advice_put_off = @places.size > max_advised_at_each_key and typing.running

pub live advised: Advice? = if @is_advice_put_off {
  none
} else {
  advice.advise(@campaign, @choice)
}

pub fn cost_of(segments: Int) -> Text { money.show(money.cost(segments, @price)) }

// This runs until the writer pauses.
action typing() {
  restart if running

  await sleep(typing_pause)
}

pub fn type_message(text: Str) {
  typing()
  @saved.change(it => it.message = text)
}

pub fn choose(wanted: Choice) {
  changes = copy @campaign.changes
  @saved.change(it => {
    for number, change in changes { it.switch(change, wanted[number]) }
  })
}

pub fn switch(change: Change, is_on: Bool) { @saved.change(it => it.switch(change, is_on)) }

pub fn protect(words: Str) { @saved.change(it => it.policy.protected.push(words)) }

pub fn turn_off_all() { @saved.change(it => it.accepted.clear()) }

pub fn set_price(chosen: Price) { @saved.change(it => it.price = chosen) }

var previewed_id = 0

live previewed_at = @places.find_where(place => place.id == @previewed_id) else 0
pub live previewed: Mailing? = @campaign.mailings.get(@previewed_at)

pub fn preview(id: Int) { @previewed_id = id }

pub fn step_preview(step: Int) {
  @previewed_id = @places[(@previewed_at + step).floor_mod(@places.size)].id
}
