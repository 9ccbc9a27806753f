const centro = Neighborhood {
  id: 1,
  name: "Centro",
  clinic: `UBS {address}`,
  address: "Rua 1",
  audience: 10,
}

test "each field is filled in, and a value isn't filled in again" {
  expect fill(parse(`{neighborhood}: {clinic}, {address} ({neighborhood})`), centro)
    == `Centro: UBS {address}, Rua 1 (Centro)`
}

test "other braces are sent as they're written" {
  expect parse(`a {bairro}`) == [:words("a "), :unknown(`{bairro}`)]
  expect fill(parse(`} {{address}} {} {clinic`), centro) == `} {Rua 1} {} {clinic`
}

test "the pieces join to make the message again" (picks: List<u8>) {
  parts = [`{`, `}`, "clinic", `{address}`, " ã"]
  message = picks.map(pick => parts[pick % 5]).join("")
  expect parse(message).map(piece => piece.written()).join("") == message
}
