// Follows an optional field's gap to the phone, the rows, the export, the bill and the editor.
import test_tabs { BrowserTab, css, open_tab }
import ./fixtures { sample_with_optional }
import ./visits {
  add_field, exported, import_list, open_field_form, open_with, rename_field, sent_texts,
  switch_optional, table_rows, total,
}

with test_tabs

const list = "Bairro;Endereço;Referência;Público\nCentro;Rua Sete, 18;ao lado da escola;1.000\n"
  + "Lapa;Rua da Ponte, 5;;2.000"

const centro = "Vacina em Centro: Rua Sete, 18, ao lado da escola. Leve documento."
const lapa = "Vacina em Lapa: Rua da Ponte, 5. Leve documento."

fn open_with_landmarks() -> BrowserTab {
  tab = open_tab("/")
  tab.type("Message", `Vacina em {neighborhood}: {address}, {Referência}. Leve documento.`)
  import_list(tab, list)
  tab
}

fn open_with_optional_landmarks() -> BrowserTab {
  tab = open_with_landmarks()
  switch_optional(tab, "Referência")
  tab
}

// Returns Centro's text and Lapa's, and expects the phone, the rows and the export to agree.
fn texts(tab: BrowserTab) -> List<Text> {
  rows = sent_texts(tab)
  expect exported(tab).map(cells => cells[0]) == rows
  for at, name in ["Centro", "Lapa"] {
    tab.type("Neighborhood to preview", name)
    expect tab.texts(css(".bubble")).join("") == rows[at]
  }

  rows
}

fn expect_gap(tab: BrowserTab, is_open: Bool) {
  expect texts(tab) == [centro, if is_open { lapa.replace("5.", "5, .") } else { lapa }]
  expect tab.texts(css(".alert.warning")).join("")
    == if is_open { `{Referência} is blank for Lapa.` } else { "" }
  expect total(tab) == "R$ 240.00"
  expect tab.value("Message")
    == `Vacina em {neighborhood}: {address}, {Referência}. Leve documento.`
}

test "an optional field's gap is closed though that saves nothing, through Undo, Redo and a reload" {
  tab = open_with_landmarks()
  expect_gap(tab, true)
  switch_optional(tab, "Referência")
  expect_gap(tab, false)
  tab.click("Undo")
  expect_gap(tab, true)
  tab.click("Redo")
  expect_gap(tab, false)
  tab.reload()
  expect_gap(tab, false)
}

test "a dash that's dropped costs nothing, and the suggestion starts from the closed-up text" {
  tab = open_with_optional_landmarks()
  ending = ". Leve documento com foto e a caderneta."
  tab.type("Message", `Vacina em {neighborhood}: {address} – {Referência}` + ending)
  expect exported(tab) == [
    ["Vacina em Centro: Rua Sete, 18 – ao lado da escola{ending}", "UCS-2", "2"],
    ["Vacina em Lapa: Rua da Ponte, 5{ending}", "GSM-7", "1"],
  ]
  expect total(tab) == "R$ 320.00"
  switch_optional(tab, "Referência")
  expect total(tab) == "R$ 480.00"
  switch_optional(tab, "Referência")
  expect tab.texts(css(".suggestion span")) == ["1 accent removal, for a total of R$ 240.00."]
  tab.click("Changes")
  expect table_rows(tab)[0] == "– → - | 1 | Suggested | R$ 80.00"
  tab.click("Apply the suggestion")
  expect total(tab) == "R$ 240.00"
}

test "a field stays optional through a renaming and an import, and a usual value fills its gap" {
  tab = open_with_optional_landmarks()
  rename_field(tab, "Referência", "Perto")
  import_list(tab, list.replace("Referência", "Perto"))
  expect texts(tab) == [centro, lapa]
  tab.click("Fields")
  expect tab.is_checked(`Make {Perto} optional`)
  open_field_form(tab, "Perto")
  tab.type("Usual value", "na entrada")
  tab.click("Save")
  expect texts(tab) == [centro, "Vacina em Lapa: Rua da Ponte, 5, na entrada. Leve documento."]
}

test "a standard field can be optional" {
  tab = open_with_optional_landmarks()
  tab.type("Message", `Vacina em {neighborhood}, {clinic}, {address}.`)
  expect texts(tab)[0] == "Vacina em Centro, , Rua Sete, 18."
  switch_optional(tab, "clinic")
  expect texts(tab)[0] == "Vacina em Centro, Rua Sete, 18."
}

test "a protected value that follows a gap is still the part that's kept" {
  tab = open_with_optional_landmarks()
  add_field(tab, "Dia", usual: "– sábado")
  tab.click(`Protect {Dia}`)
  padding = "x".repeat(70)
  tab.type("Message", "\{Referência} — sábado \{Dia}, \{Referência} {padding}")
  tab.type("Neighborhood to preview", "Lapa")
  expect sent_texts(tab)[1] == "sábado – sábado {padding}"
  expect tab.texts(css(".bubble .lock-field")).join("").replace(" ", "") == "–sábado"
  expect tab.is_visible("No saving to suggest")
}

test "a protected word that closing a gap joins to another is still underlined, and still explained" {
  tab = open_with(sample_with_optional(["A"]))
  padding = "x".repeat(70)
  tab.type("Message", "Vá a-\{A}\u{200b}São João {padding}")
  row: List<Text> = ["Vá a\u{200b}São João {padding}", "UCS-2", "2"]
  expect exported(tab) == List.filled(16, row)
  expect tab.is_visible("No saving to suggest")
  expect tab.texts(css(".bubble .lock-spared")).join("").replace(" ", "") == "a\u{200b}SãoJoão"
  expect tab.is_visible("A link or a protected word keeps U+200B ã.")
}

test "the editor's marks stay on their characters, whatever the previewed version drops" {
  tab = open_with_optional_landmarks()
  message = `{Referência} — Vá ao SUS – {Referência}, a.example/x – – {Referência} – já`
  tab.type("Message", message)
  for (name, costly) in [("Centro", "—á––––á"), ("Lapa", "á–á")] {
    tab.type("Neighborhood to preview", name)
    expect tab.texts(css(".highlights")) == [message] and tab.value("Message") == message
    expect tab.texts(css(".highlights .tone-costly")).join("") == costly
    expect tab.texts(css(".highlights .tone-field")) == List.filled(3, Text(`{Referência}`))
    expect tab.texts(css(".highlights .lock-link")) == ["a.example/x"]
    expect tab.texts(css(".highlights .lock-protected")) == ["SUS"]
  }
}

test "a message that closes up to nothing is still shown in the editor, and costs nothing" {
  tab = open_with_optional_landmarks()
  tab.type("Neighborhood to preview", "Lapa")
  tab.type("Message", `- {Referência} -`)
  expect tab.texts(css(".highlights")) == [`- {Referência} -`] and total(tab) == "R$ 80.00"
}

test "the neighborhoods whose text closes up to nothing are warned of by name" {
  var draft = sample_with_optional(["A", "B"])
  draft.places[0].values[0] = "gripe"
  draft.message = `{A}, {B}`
  tab = open_with(draft)
  expect sent_texts(tab)[0] == "gripe" and total(tab) == "R$ 3,856.00"
  expect tab.texts(css(".alert")) == ["Jardim América and 14 more would get no text."]
}
