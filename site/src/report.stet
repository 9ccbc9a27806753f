// What's sent to each neighborhood and what it costs, as the page lists it.
import fields
import ./alphabet { Encoding }
import ./campaign { Mailing }
import ./money { Price, Reais }
import ./segments

// `position` is the mailing's place in its campaign.
pub data Row {
  key id: Int,
  position: Size,
  name: Text,
  text: Text,
  encoding: Encoding,
  length: Int,
  segments: Int,
  audience: Int,
  cost: Reais,
}

pub Row is fields.Fields

pub fn rows(mailings: [Mailing], choice: [Bool], price: Price) -> List<Row> {
  List.filled_by(mailings.size, position => {
    place = mailings[position].place
    text = mailings[position].version.text(choice)
    split = segments.split(text.char_list())
    Row {
      id: place.id,
      position,
      name: place.name,
      text,
      encoding: split.encoding,
      length: split.length,
      segments: split.parts.size,
      audience: place.audience,
      cost: money.cost(split.parts.size * place.audience, price),
    }
  })
}
