import ./accents { Accent }
import ./changes { Abbreviation }

const abbreviations: List<Abbreviation> = [
  Abbreviation { long: "Unidade", short: "Unid." },
  Abbreviation { long: "Unidade de Saúde", short: "US" },
  Abbreviation { long: "sábado", short: "sab." },
  Abbreviation { long: "São", short: "S." },
  Abbreviation { long: "c/", short: "c" },
]

// Returns the text with every change made, but for those from `except`.
fn changed(text: Str, protected: List<Text> = [], except: Str = "") -> Text {
  var numbering = Numbering()
  version =
    Version(text, Finder(Policy { abbreviations, accents: Accent.all, protected }), edit numbering)
  version.text(numbering.changes.map(change => change.from != except))
}

test "the longest abbreviation that's on wins" {
  expect changed("Vá à Unidade de Saúde") == "Va à US"
  expect changed("Vá à Unidade de Saúde", except: "Unidade de Saúde") == "Va à Unid. de Saude"
}

test "an abbreviation fits its sentence" {
  expect changed("Sábado, SÁBADO, sábado.") == "Sab., SAB., sab."
  expect changed("c/ RG, c/RG") == "c RG, c/RG"
}

test "a word is changed outside a link, and left alone inside one" {
  expect changed("sábado: saúde.example/sábado") == "sab.: saúde.example/sábado"
}

test "a protected phrase is left alone, and stops an abbreviation that overlaps it" {
  expect changed("São João, São Luís", protected: ["são joão"]) == "São João, S. Luis"
  expect changed("Unidade de Saúde", protected: ["Saúde"]) == "Unid. de Saúde"
}

test "a link and a protected name survive whatever is around them" (before: Text, after: Text) {
  text = changed("{before}São “São João” sábado https://a.example/São–sábado {after}", protected: [
    "São João",
  ])
  expect text.contains("\"São João\" sab. https://a.example/São–sábado ")
}
