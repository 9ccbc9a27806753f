import random
import unicode
import ./accents { Accent }
import ./changes { Abbreviation }
import ./fixtures { pick, pick_by }

const abbreviations: List<Abbreviation> = [
  Abbreviation { long: "Unidade", short: "Unid." },
  Abbreviation { long: "Unidade de Saúde", short: "US" },
  Abbreviation { long: "sábado", short: "sab." },
  Abbreviation { long: "São", short: "S." },
  Abbreviation { long: "c/", short: "c" },
  Abbreviation { long: "Avenida", short: "Av." },
  Abbreviation { long: "08:00 – 17:00", short: "8h-17h" },
  Abbreviation { long: "site da prefeitura", short: "v.example/aB3x" },
  Abbreviation { long: "aplicativo de saúde", short: "app eSUS" },
]

// Returns the version of a text that had no gap, and the changes that fit it. The bytes from
// `field.0` up to `field.1` are a protected field's value.
fn version_of(text: Str, policy: Policy, field: (Int, Int) = (0, 0)) -> (Version, List<Change>) {
  in_field = List.filled_by(text.size, at => field.0 <= at < field.1)
  spared = List.filled(text.size, false)
  var numbering = Numbering()
  version = Version(text, Masks { in_field, spared }, Finder(policy), edit numbering)
  (version, numbering.changes)
}

// Returns the text with every change made, but for those from `except`.
fn changed(text: Str, protected: List<Text> = [], except: Str = "") -> Text {
  (version, changes) = version_of(text, Policy { abbreviations, accents: Accent.all, protected })
  version.reworded_text(changes.map(change => change.from != except))
}

test "the longest abbreviation that's on wins" {
  expect changed("Vá à Unidade de Saúde") == "Va à US"
  expect changed("Vá à Unidade de Saúde", except: "Unidade de Saúde") == "Va à Unid. de Saude"
}

test "an abbreviation fits its sentence" {
  expect changed("Sábado, SÁBADO, sábado.") == "Sab., SAB., sab."
  expect changed("sábado.\u{200b}") == "sab.\u{200b}"
  expect changed("c/ RG, c/RG") == "c RG, c/RG"
}

test "a short form gains no capitals if it has a link or a protected word, or if none were typed" {
  expect changed("AVENIDA, 08:00 - 17:00") == "AV., 8h-17h"
  expect changed("Site da prefeitura, SITE DA PREFEITURA") == "v.example/aB3x, v.example/aB3x"
  apps = "Aplicativo de saúde, APLICATIVO DE SAÚDE"
  expect changed(apps, protected: ["esus"]) == "app eSUS, app eSUS"
  expect changed(apps) == "App eSUS, APP ESUS"
}

test "a word is changed outside a link, and left alone inside one" {
  expect changed("sábado: saúde.example/sábado") == "sab.: saúde.example/sábado"
}

test "a link that opens the phone's own apps is left alone" {
  expect changed("Responda: sms:156?body=vacinação") == "Responda: sms:156?body=vacinação"
  expect changed("geo:0,0?q=São+Luís") == "geo:0,0?q=São+Luís"
}

test "a protected phrase is left alone, and stops an abbreviation that overlaps it" {
  expect changed("São João, São Luís", protected: ["são joão"]) == "São João, S. Luis"
  expect changed("Unidade de Saúde", protected: ["Saúde"]) == "Unid. de Saúde"
}

test "a link and a protected name survive whatever is around them" (before: Text, after: Text) {
  text = changed("{before}São “São João” sábado https://a.example/São–sábado {after}", protected: [
    "São João",
  ])
  expect text.contains("\"São João\" sab. https://a.example/São–sábado ")
}

test "a stray accent at the edge of a phrase doesn't lose its protection, or reach a link" {
  expect changed("em \u{301}São", protected: ["\u{301}São"]) == "em \u{301}São"
  expect changed("veja\u{a0}\u{301}https://ação/") == "veja\u{a0}\u{301}https://ação/"
  policy = Policy { abbreviations: [Abbreviation { long: "Rua \u{301}", short: "R." }] }
  expect version_of("Rua (a.example)", policy).0.reworded_text([true]) == "R. (a.example)"
}

test "an invisible character that was pasted along with a name or a link doesn't unlock it" {
  expect changed("em São João", protected: ["São João\u{200b}"]) == "em São João"
  expect changed("em São\u{200b} João", protected: ["São João"]) == "em São\u{200b} João"
  expect changed("no Mara\u{ad}canã", protected: ["Maracanã"]) == "no Mara\u{ad}canã"
  expect changed("saúde.\u{200b}example/ação") == "saúde.\u{200b}example/ação"
  expect changed("veja\u{a0}\u{feff}https://ação/") == "veja\u{a0}\u{feff}https://ação/"
  expect changed("(\u{200b}\u{a0}São)", protected: ["\u{200b}\u{a0}São"]) == "(\u{200b} São)"
}

test "a protected name is kept when it has another style of dash, apostrophe or quotes" {
  expect changed("em Embu–Guaçu", protected: ["Embu-Guaçu"]) == "em Embu–Guaçu"
  expect changed("Olho d´Água", protected: ["Olho d'Água"]) == "Olho d´Água"
  expect changed("na “Vacina Já”", protected: [`"Vacina Já"`]) == "na “Vacina Já”"
}

// Letters, marks, spaces and symbols that cutting into words could get wrong.
const scraps: List<Text> = [
  "São",
  "sábado",
  "Unidade",
  " de Saúde",
  "Sa\u{303}o",
  "\u{301}",
  "1º",
  "ß",
  "İ",
  "’",
  "–",
  "c/",
  ".",
  "_",
  " ",
  "\u{a0}",
  "\n",
  "\u{200b}",
  "\u{feff}",
  "💉",
]

fn scrap_text(draws: [u8]) -> Text { draws.map(draw => pick_by(draw, scraps)).join("") }

// The proofs begin once text is in tokens, so this goes from the text that was typed.
test "whatever is protected is sent as it was typed" (
  before: [u8; 2],
  name: [u8; 3],
  after: [u8; 2],
) {
  words = scrap_text(name)
  (opening, closing) = each((" ", " "), ("(", ")"), ("“", "”"), ("\u{a0}", ", "))
  text =
    changed("{scrap_text(before)}{opening}{words}{closing}{scrap_text(after)}", protected: [words])

  // Spaces, stray accents and invisible characters before the first word aren't part of the phrase.
  chars = words.char_list()
  first = chars.find_where(
    char => not char.is_space() and char is not '\u{301}' | '\u{200b}' | '\u{feff}'
  ) else chars.size
  expect text.contains(unicode.trim(chars[first..].map(char => "{char}").join("")))
}

// Each list has ways to type one thing, which a reader takes for the same.
const lookalikes: List<List<Text>> = [
  ["ã", "Ã", "a\u{303}"],
  [" ", "  ", "\u{a0}", "\u{202f}", "\n"],
  ["-", "\u{2010}", "\u{2011}", "–", "—", "\u{2212}"],
  ["'", "’", "‘", "´", "`"],
  ["\"", "“", "”"],
]

const invisibles: List<Text> = [
  "\u{ad}",
  "\u{200b}",
  "\u{200d}",
  "\u{200e}",
  "\u{202a}",
  "\u{2060}",
  "\u{fe0f}",
  "\u{feff}",
]

fn retyped(text: Str, seed: u16) -> Text {
  var dice = random.new(Int(seed)), typed = ""
  for char in text.chars {
    ways = lookalikes.first_where(alike => alike[0] == "{char}") else ["{char}"]
    typed.add(pick(edit dice, ways))
    if dice.below(8) == 0 { typed.add(pick(edit dice, invisibles)) }
  }

  typed
}

test "a protected name is sent as it's written, however it and its rule were typed" (
  in_message: u16,
  in_rules: u16,
) {
  name = each("São João", "Maracanã", "Embu-Guaçu", "Olho d'Água", `"Vacina Já"`)
  written = retyped(name, in_message)
  expect changed("Vá: {written}, já", protected: [retyped(name, in_rules)]) == "Va: {written}, ja"
}

test "a link is sent as it's written, whatever invisible characters it has" (seed: u16) {
  link = retyped(each("saúde.example/ação", "app://saúde", "192.0.2.1/sábado"), seed)
  expect changed("Vá: {link} já") == "Va: {link} ja"
}

test "a protected field's value is sent in its place as it was typed, whatever touches it" (
  before: [u8; 2],
  value: [u8; 2],
  after: [u8; 2],
) {
  (opening, kept, closing) = (scrap_text(before), scrap_text(value), scrap_text(after))
  (version, changes) = version_of(
    opening + kept + closing,
    Policy { abbreviations, accents: Accent.all },
    field: (opening.size, opening.size + kept.size),
  )
  words = version.rewording(changes.map(_ => true))
  var at = 0
  for i, token in version.tokens {
    is_touched = at < opening.size + kept.size and opening.size < at + token.text.size
    expect version.in_field[i] == is_touched
    if is_touched { expect words[i] == token.text }
    at += token.text.size
  }

  expect words.join("").contains(kept)
}
