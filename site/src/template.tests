import ./field { Fields }
import ./fixtures { pick_by }

const centro = Neighborhood {
  id: 1,
  name: "Centro",
  clinic: `UBS {address}`,
  address: "Rua 1",
  audience: 10,
}

const fields: List<Field> = Fields().all + [
  Field { source: :own(4), name: "Dia útil", usual: "sábado" },
  Field { source: :own(7), name: "Obs" },
]

fn filled(message: Str, place: Neighborhood) -> Text { fill(parse(message, fields), place) }

test "each field is filled in, and a value isn't filled in again" {
  expect filled(`{neighborhood}: {clinic}, {address} ({neighborhood})`, centro)
    == `Centro: UBS {address}, Rua 1 (Centro)`
}

test "a field of the writer's gets the neighborhood's value, or the usual one if that's blank" {
  var place = centro
  expect filled(`{Dia útil}/{Obs}`, place) == "sábado/"
  place.values[4] = each("", " \u{a0}")
  place.values[7] = `{Dia útil}`
  expect filled(`{Dia útil}/{Obs}`, place) == `sábado/{Dia útil}`
  place.values[4] = "domingo"
  expect filled(`{Dia útil}/{Obs}`, place) == `domingo/{Dia útil}`
}

test "other braces are sent as they're written" {
  expect parse(`a {bairro}`, fields) == [:words("a "), :unknown(`{bairro}`)]
  expect filled(`} {{address}} {} {clinic`, centro) == `} {Rua 1} {} {clinic`
  expect filled(`{obs} {Dia util} { Obs}`, centro) == `{obs} {Dia util} { Obs}`
}

test "the pieces join to make the message again" (draws: List<u8>) {
  parts: List<Text> = [`{`, `}`, "clinic", `{address}`, " ã", "Dia útil"]
  message = draws.map(draw => pick_by(draw, parts)).join("")
  expect parse(message, fields).map(piece => piece.written()).join("") == message
}
