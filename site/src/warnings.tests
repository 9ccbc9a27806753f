import ./campaign { Campaign }
import ./changes { Policy }
import ./field { Fields }
import ./fixtures { pick_by }

// `own` has the writer's fields, in the order of their ids.
fn fields_with(own: [Field]) -> Fields {
  var fields = Fields()
  for field in own {
    fields.set_optional(fields.add(field.name, usual: field.usual).source, field.is_optional)
  }

  fields
}

fn mailings_for(message: Str, own: [Field], places: [Neighborhood]) -> List<Mailing> {
  Campaign(message, fields_with(own), places, Policy {}).mailings
}

fn warned_of(message: Str, own: [Field], places: [Neighborhood]) -> List<Text> {
  find(template.parse(message, fields_with(own).all), mailings_for(message, own, places))
}

// Returns the fields whose spaces are said to break a link for this neighborhood.
fn link_breakers(message: Str, name: Str, clinic: Str, address: Str = "") -> List<Text> {
  fields = Fields().all
  found = warned_of(message, [], [Neighborhood { id: 0, name, clinic, address, audience: 1 }])
  fields
    .filter(field => found.has("A space in {field.placeholder()} breaks the link for {name}."))
    .map(field => field.name)
}

const link_starts: List<Text> = ["vacina.example/", "https://vacina/", "192.0.2.1/", "geo:0,0?q="]
const plain_starts: List<Text> = ["UBS/", "8h/17h:", "n.º-"]

// Any stretch of what's before the name comes from {clinic}, and the rest is typed.
test "just the spaces that break a link are warned of, wherever the link comes from" (
  cuts: [u8; 2],
  is_name_spaced: Bool,
  is_address_spaced: Bool,
) {
  starts = link_starts + plain_starts
  start = starts[each(0..starts.size)]
  ends = cuts.map(cut => start.first_chars(Int(cut) % (start.size + 1)).size).sorted()
  link = start[..ends[0]] + `{clinic}` + start[ends[1]..] + `{neighborhood}/{address}`
  name = if is_name_spaced { "Boa Vista" } else { "Centro" }
  address = if is_address_spaced { "Av. Brasil, 120" } else { "Sé" }

  var broken = List<Text>()
  if link_starts.has(start) and is_name_spaced { broken.push("neighborhood") }
  if link_starts.has(start) and is_address_spaced { broken.push("address") }
  expect link_breakers("Veja {link} hoje", name, start[ends[0]..ends[1]], address) == broken
}

test "a field may have other words beside its domain" {
  message = `Veja {clinic}/{neighborhood}`
  expect link_breakers(message, "Boa Vista", "em vacina.example") == ["neighborhood"]
  expect link_breakers(message, "Centro", "em vacina.example") == []
  expect link_breakers(message, "Boa Vista", "vacina.example ou UBS") == []
}

test "a space breaks a link that goes on after it, but not one that has ended" {
  expect link_breakers(`{neighborhood}.{clinic}`, "Boa Vista", "vacina.example") == ["neighborhood"]
  gap = each(" ", "\n", "\u{a0}", ", ")
  expect link_breakers(`{clinic}` + gap + `{neighborhood}`, "Boa Vista", "vacina.example") == []
}

const code = Field { source: :own(0), name: "Código da UBS", usual: "sem código" }
const room = Field { source: :own(1), name: "Sala 1.º andar" }

fn about_own(message: Str, values: [(Int, Text)]) -> List<Text> {
  place = Neighborhood {
    id: 0,
    name: "Sé",
    clinic: "",
    address: "",
    audience: 1,
    values: Map.of_pairs(values),
  }

  warned_of(message, [code, room], [place])
}

test "warnings go by what's filled in, and never by a field's name" {
  link = `a.example/{Código da UBS}/{Sala 1.º andar}`
  (code_breaks, room_breaks) = (
    `A space in {Código da UBS} breaks the link for Sé.`,
    `A space in {Sala 1.º andar} breaks the link for Sé.`,
  )
  expect about_own(link, [(0, "c1"), (1, "2")]) == []
  expect about_own(link, [(0, "c1"), (1, "2 B")]) == [room_breaks]
  expect about_own(link, [(1, "2 B")]) == [code_breaks, room_breaks]
  expect about_own(link, []) == [code_breaks, `{Sala 1.º andar} is blank for Sé.`]
  expect about_own(`{Sala 1.º andar}/{Código da UBS}`, [(1, "2 B")]) == []
}

test "a link is looked for in each neighborhood's closed-up text" {
  fields = [Field { ..code, name: "Código" }, Field { ..room, name: "Sala", is_optional: true }]
  without_room = Neighborhood { id: 0, name: "Sé", clinic: "", address: "", audience: 1 }
  with_room = Neighborhood { ..without_room, id: 1, name: "Luz", values: Map.of_pairs([(1, "2")]) }
  places = [with_room, without_room]
  expect warned_of(`a.example {Sala}/{Código}`, fields, places) == []
  expect warned_of(`a-{Sala}.example/{Código}`, fields, [without_room])
    == [`A space in {Código} breaks the link for Sé.`]
  expect warned_of(`a.example/{Sala}/{Código}`, fields, places)
    == [`A space in {Código} breaks the link for Luz and 1 more.`]
  expect warned_of(`a.example {Sala} {Código}`, fields, places) == []
}

const parts: List<Text> = [`{A}`, `{B}`, `{A}`, ", ", " - ", "\n", "."]

test "a neighborhood is warned of just if it has a gap, and is left with nothing to read" (
  draws: [u8; 4],
) {
  message = draws[..each(0..=4)].map(draw => pick_by(draw, parts)).join("")
  a = Field { source: :own(0), name: "A", is_optional: true }
  fields = [a, Field { ..a, source: :own(1), name: "B", usual: each("", "hoje") }]
  place = Neighborhood { id: 0, name: "Sé", clinic: "", address: "", audience: 1 }
  mailings = mailings_for(message, fields, [place])
  has_blank = fields.any(field => field.usual == "" and message.contains(field.placeholder()))
  is_empty = has_blank and mailings[0].version.text([]).trim() == ""
  expect warned_of(message, fields, [place]).join("")
    == if is_empty { "Sé would get no text." } else { "" }
}

fn repeats_in(rows: [(Text, Text, Text)]) -> Text? {
  about_repeats(
    List.filled_by(rows.size, id => {
      (name, clinic, address) = rows[id]
      Neighborhood { id, name, clinic, address, audience: 100 + id }
    }),
    [],
  )
}

test "every repeated neighborhood is named once, however its rows are capitalized" {
  expect repeats_in([
    ("Sé", "UBS", "Praça 1"),
    ("Luz", "", ""),
    ("SÉ", "ubs", "PRAÇA 1"),
    ("Pari", "A", "B"),
    ("Brás", "A", "B"),
    ("Se\u{301}", "UBS", "Praça 1"),
    ("pari", "A", "B"),
    ("Luz", "", ""),
  ]) == "Sé, Luz and Pari are repeated, with the same clinic and address. Every row is billed."
}

test "rows are repeats just if their name, clinic and address all match" (
  one: [Bool; 3],
  other: [Bool; 3],
) {
  upper = one.map(is_first => if is_first { "SÉ" } else { "SE" })
  lower = other.map(is_first => if is_first { "sé" } else { "se" })
  found = repeats_in([(upper[0], upper[1], upper[2]), (lower[0], lower[1], lower[2])])
  expect (found is not none) == (one == other)
}

expect repeats_in([]) is none

test "rows are repeats unless what's filled in for a field that's used differs, ignoring case" {
  (one, other, are_alike) = each(
    ("É 1", "é 1", true),
    ("", "SEM CÓDIGO", true),
    ("", "", true),
    ("é", "e", false),
    ("", "c1", false),
  )
  places = [one, other].map(value => {
    Neighborhood {
      id: 0,
      name: "Sé",
      clinic: "",
      address: "",
      audience: 1,
      values: Map.of_pairs([(0, Text(value))]),
    }
  })

  expect (about_repeats(places, [room, code]) is not none) == are_alike
  expect about_repeats(places, [room]) is not none
}
