import random { Rng }
import ./campaign { Campaign }
import ./draft { Draft }
import ./field { Field }
import ./fixtures { campaign_for, pick, sample_with_optional }
import ./marks
import ./model
import ./sample

const fields: List<Field> = [
  Field { source: :clinic, name: "clinic", is_optional: true },
  Field { source: :own(0), name: "A", is_optional: true },
  Field { source: :own(1), name: "B", is_optional: true },
  Field { source: :own(2), name: "Needed" },
  Field { source: :own(3), name: "Usual", usual: "hoje", is_optional: true },
]

fn closed(message: Str, a: Str = "", b: Str = "", clinic: Str = "") -> Text {
  values = Map.of_pairs([(0, Text(a)), (1, Text(b))])
  place = Neighborhood { id: 0, name: "Sé", clinic, address: "", audience: 1, values }
  template.fill(close_up(template.parse(message, fields), place, []).pieces, place)
}

test "the separators before a blank are dropped" {
  message = `Vacina hoje, {A}, {B}.`
  expect closed(message) == "Vacina hoje."
  expect closed(message, a: "gripe") == "Vacina hoje, gripe."
  expect closed(message, b: "covid") == "Vacina hoje, covid."
  expect closed("Vacina -–—,\u{a0}\t \{A}, hoje") == "Vacina, hoje"
}

test "those after it are dropped too if nothing is left before it on its line" {
  end = each("\n", "\r\n", "\u{2028}")
  message = `{A} - Vacina hoje` + end + `{A}, {B}, sem fila`
  expect closed(message) == "Vacina hoje{end}sem fila"
  expect closed(message, b: "covid") == "Vacina hoje{end}covid, sem fila"
  expect closed("Vacina, {end} - \{A} - {end} - hoje") == "Vacina, {end}{end} - hoje"
  expect closed(`{Needed}, {A}, hoje`) == "hoje" and closed(`{A}, {B}`) == ""
}

test "nothing is dropped before a letter or a digit, whether that's typed or filled in" {
  expect closed(`Leve {A}RG ({B}). Sem fila, , hoje {A}`) == "Leve RG (). Sem fila, , hoje"
  expect closed(`Sala {A}2, {A}é, {A}{B}{Needed}x`) == "Sala 2, é, x"
  expect closed(`Leve, {A}{B}`, b: "RG") == "Leve, RG"
  expect closed(`Leve, {A}{B}`, b: "(RG)") == "Leve, (RG)"
  expect closed(`Leve,{A}{B}`, b: "(RG)") == "Leve(RG)"
  expect closed(`Leve {A} {B}RG`) == "Leve RG" and closed(`- {A}RG`) == "- RG"
}

test "values, other punctuation and what's beside another field stay" {
  expect closed(`{A}{B}.`, a: "Rua 5, -") == "Rua 5, -."
  expect closed(`{A}{B}`, b: "- covid") == "- covid"
  expect closed(`{A} {B}, hoje`, a: "-") == "-, hoje"
  expect closed(`Vacina; {A}: {C} {B}/`) == `Vacina;: {C} /`
  expect closed(`Vacina, {Needed}{A}.`) == "Vacina, ."
  expect closed(`{A}{Needed}, hoje`) == ", hoje"
  expect closed(`Vacina, {Usual}.`) == "Vacina, hoje."
}

test "a value that can't be seen is a blank too" {
  unseen = each("\u{a0}", "\u{200b}")
  expect closed(`Vacina, {clinic}, {A}.`, a: unseen, clinic: unseen) == "Vacina."
}

// Returns Centro's text as written. {A} and {B} are optional and blank, and {Site} has a domain.
fn written(message: Str, protected: List<Text> = []) -> Text {
  var draft = sample_with_optional(["A", "B"])
  _ = draft.fields.add("Site", usual: "vacina.example")
  draft.policy.protected.append(protected)
  Campaign(message, draft.fields, draft.places[..1], draft.policy).mailings[0].version.written
}

test "closing a gap leaves a link as it is, but for a comma at its end" {
  (message, sent) = each(
    (`Veja https://v.example/x7Kq- {A}`, "Veja https://v.example/x7Kq-"),
    (`Veja vacina.example/posto-{A}/mapa`, "Veja vacina.example/posto-/mapa"),
    (`Veja {Site}/posto-{A}/mapa`, "Veja vacina.example/posto-/mapa"),
    (`Veja vacina.example/agenda {A}(leve RG)`, "Veja vacina.example/agenda (leve RG)"),
    (`Veja {A}.vacina.example`, "Veja .vacina.example"),
    (`Veja vacina.example/agenda, {A}.`, "Veja vacina.example/agenda."),
    (`Veja vacina.example/agenda,{A},{B} hoje`, "Veja vacina.example/agenda hoje"),
    (`Veja vacina.example/1,{A}/2`, "Veja vacina.example/1,/2"),
  )
  expect written(message) == sent
}

test "closing a gap leaves a protected word as it is" {
  (message, sent) = each(
    (`Doe sangue O-, {A}.`, "Doe sangue O-."),
    (`{A} -18 anos: traga RG`, "-18 anos: traga RG"),
    (`Veja a.example/sim, {A}.`, "Veja a.example/sim,."),
    (`Em São {A} João`, "Em São  João"),
  )
  expect written(message, protected: ["O-", "-18", "sim,"]) == sent
}

test "a space is dropped only if just closing punctuation follows the blank" {
  expect written(`Ligue {A}+55 11 3333-4444`) == "Ligue +55 11 3333-4444"
  expect written(`Posto {A}“Dona Maria”`) == "Posto “Dona Maria”"
  expect written(`Vacina (hoje, {A}), sala 1-{B}-2, {B}.`) == "Vacina (hoje), sala 1-2."
  expect written(`Vacina, {A}{B}"'“”‘’«».,;:!?…)] (hoje)`) == `Vacina"'“”‘’«».,;:!?…)] (hoje)`
  expect written(`{A}, {B}(hoje)`) == "(hoje)" and written(`- {A}- hoje`) == "- - hoje"
}

test "a protected word stays locked even if closing a gap joins it to another" {
  draft = sample_with_optional(["A"])
  message = "Vá a-\{A}\u{200b}São João {"x".repeat(70)}"
  campaign = Campaign(message, draft.fields, draft.places[..1], draft.policy)
  expect campaign.changes.map(change => change.from) == ["Vá"]
}

const scraps: List<Text> = [
  `{A}`,
  `{B}`,
  `{A}`,
  `{clinic}`,
  `{C}`,
  `}`,
  " ",
  ", ",
  "-",
  " – ",
  "—",
  "\n",
  ".",
  "(",
  "é",
  "5",
  "a.example",
  "O",
  ")",
  "”",
]

const some_values: List<Text> = ["", "", "", "RG", "- ã, ", "(2)"]

fn some_draft(edit dice: Rng) -> Draft {
  var draft = sample.vaccination_day()
  draft.message = List.filled_by(dice.below(12), _ => pick(edit dice, scraps)).join("")
  draft.places.truncate(1)
  draft.policy.protected = ["O-", "-5", "é O", "RG,"]
  draft.places[0].clinic = pick(edit dice, some_values)
  for id, name in ["A", "B"] {
    _ = draft.fields.add(name)
    draft.places[0].values[id] = pick(edit dice, some_values)
  }

  for field in copy draft.fields.all {
    draft.fields.set_optional(field.source, dice.below(5) > 0)
    draft.fields.set_protected(field.source, dice.below(2) > 0)
  }

  draft
}

test "any message closes up as the plain model says, and the editor marks the right characters" (
  seed: Int,
) {
  var dice = random.new(seed)
  for _ in 0..20 {
    draft = some_draft(edit dice)
    mailing = campaign_for(draft).mailings[0]
    expect mailing.version.written == model.as_written(draft, mailing.place)

    // No value has a long dash or a quotation mark, so those that are left were typed.
    marked = marks.in_editor(template.parse(draft.message, draft.fields.all), mailing, [])
    expect marked.map(mark => mark.char) == draft.message.char_list()
    expect marked.filter(mark => mark.tone == :costly).map(mark => mark.char)
      == mailing.version.written.char_list().filter(char => char is '–' | '—' | '”')
  }
}

const neighbors: List<Text> = [`{A}`, `{B}`, `{A}`, " ", " ", ", ", "-", ".", "(", "/", "+", "RG"]

fn some_neighbors(edit dice: Rng) -> Text {
  List.filled_by(dice.below(5), _ => pick(edit dice, neighbors)).join("")
}

// Puts blanks in at random, which leaves the filled-in text as it is.
fn with_blanks(text: Str, edit dice: Rng) -> Text {
  text.char_list().map(char => if dice.below(3) == 0 { "{char}\{A}" } else { "{char}" }).join("")
}

test "wherever the blanks are, a link or a protected word stays, and gains only punctuation" (
  seed: Int,
) {
  var dice = random.new(seed)
  protected: List<Text> = ["O-", "-18", "Norte, — Sul"]
  for kept in protected + ["https://v.example/x7-", "-a.example/1,-/2", "tel:156–"] {
    (before, after) = (some_neighbors(edit dice), some_neighbors(edit dice))
    text = written("{before} \{B}{with_blanks(kept, edit dice)} {after}", protected: protected)
    (left, some(right)) = text.cut_text(kept) else panic("“{kept}” isn't in “{text}”")
    expect left.is_empty() or left.ends_with(" ")
    expect right.cut(' ').0.trim_chars(ascii_set(".,")).is_empty()
  }
}
