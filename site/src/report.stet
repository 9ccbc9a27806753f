// What's sent to each neighborhood and what it costs, as the page lists it.
import fields
import ./alphabet { Encoding }
import ./campaign { Mailing, owed }
import ./money { Price, Reais }
import ./segments
import ./version { counted }

// `position` is the mailing's place in its campaign.
pub data Row {
  key id: Int,
  position: Size,
  name: Text,
  text: Text,
  encoding: Encoding,
  length: Int,
  segments: Int,
  audience: Int,
  cost: Reais,
}

pub Row is fields.Fields

// Whether the row has what's sent to this neighborhood, and what that costs.
pub spec fn Row.describes(self, mailing: Mailing, choice: [Bool], price: Price) -> Bool {
  @id == mailing.place.id
    and @name == mailing.place.name
    and @audience == mailing.place.audience
    and @text == mailing.version.sent(choice)
    and (@encoding == :unicode) == alphabet.needs_unicode(@text.chars.remaining())
    and @length == segments.widths_of(@text.chars.remaining()).sum()
    and @segments == segments.needed(@text.chars.remaining())
    and @cost.units == @segments * @audience * price.units
}

pub fn rows(mailings: [Mailing], choice: [Bool], price: Price) -> List<Row> {
  claim result.size == mailings.size
  claim every i, row in result {
    row.position == i and row.describes(mailings[i], choice, price)
  }

  // The rows add up to the campaign's total.
  claim result.sum(row => row.segments * row.audience) == owed(mailings, choice)
  claim result.sum(row => row.cost.units) == owed(mailings, choice) * price.units

  var found = List<Row>()
  for position, mailing in mailings {
    invariant found.sum(row => row.segments * row.audience) == owed(mailings[..position], choice)
    invariant found.sum(row => row.cost.units) == owed(mailings[..position], choice) * price.units

    found.push(row_for(mailing, position, choice, price))
  }

  found
}

fn row_for(mailing: Mailing, position: Size, choice: [Bool], price: Price) -> Row {
  claim result.position == position and result.describes(mailing, choice, price)
  claim result.segments == counted(mailing.version, choice)

  place = mailing.place
  text = mailing.version.text(choice)
  split = segments.split(text.char_list())
  Row {
    id: place.id,
    position,
    name: place.name,
    text,
    encoding: split.encoding,
    length: split.length,
    segments: split.parts.size,
    audience: place.audience,
    cost: money.cost(split.parts.size * place.audience, price),
  }
}
