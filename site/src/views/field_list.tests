import test_tabs { BrowserTab, css, open_tab }
import ../fixtures { dated, dated_texts }
import ../visits {
  open_with, rename_field, saved, sent_texts, switch_optional, switch_protection, total,
}

with test_tabs

test "a protected field keeps its accent, and the preview says so, even after a reload" {
  tab = open_with(dated())
  expect tab.texts(css(".suggestion span")) == ["1 accent removal, for a total of R$ 240.00."]
  tab.click("Apply the suggestion")
  expect tab.is_checked("sábado → sabado")
  expect sent_texts(tab)[0] == dated_texts[0].replace("sábado", "sabado")
  switch_protection(tab, "Data")
  for _ in 0..2 {
    expect sent_texts(tab) == dated_texts and total(tab) == "R$ 320.00"
    expect tab.is_visible("No saving to suggest")
    expect tab.texts(css(".reasons li"))[..2]
      == ["It needs Unicode for á.", "A protected field keeps á."]
    expect tab.texts(css(".bubble .lock-field")) == ["s", "á", "bado, 16/01"]
    expect tab.texts(css(".highlights .lock-field")) == [`{Data}`]
    tab.reload()
  }

  switch_protection(tab, "Data")
  expect total(tab) == "R$ 240.00"
  tab.click("Undo")
  expect total(tab) == "R$ 320.00" and tab.is_checked(`Protect {Data}`)
}

test "protecting the sample's neighborhoods leaves Conceição as written" {
  tab = open_tab("/")
  switch_protection(tab, "neighborhood")
  expect total(tab) == "R$ 70,072.00"
  tab.click("Apply the suggestion")
  expect total(tab) == "R$ 33,920.00"
  tab.type("Neighborhood to preview", "Conceição")
  expect tab.is_visible("3 segments") and tab.count(css(".bubble .tone-changed")) == 0
  expect tab.is_visible("A protected field keeps ç ã.")

  // Unprotecting either one alone wouldn't free this.
  tab.type("Neighborhood to preview", "São João")
  expect tab.is_visible("A protected field keeps ã.")
  expect tab.is_visible("A link or a protected word keeps ã.")
}

test "the same words outside a protected field still change, but none that reach into one" {
  var draft = dated()
  draft.places.truncate(1)
  (draft.places[0].address, draft.places[0].clinic) = ("Avenida Norte, 120", "Senhora")
  draft.message = `Avenida Sul e {address} ` + "x".repeat(130)
  tab = open_with(draft)
  tab.click("Avenida → Av.")
  switch_protection(tab, "address")
  expect tab.texts(css(".bubble")) == ["Av. Sul e Avenida Norte, 120 {"x".repeat(130)}"]
  expect tab.is_visible("1 segment")
  tab.type("Message", `Nossa {clinic} ` + "x".repeat(148))
  tab.click("Changes")
  expect tab.is_visible("Nossa Senhora → N. Sra.") and tab.is_visible("Save R$ 80.00")
  switch_protection(tab, "clinic")
  tab.click("Changes")
  expect not tab.is_visible("Nossa Senhora → N. Sra.") and tab.is_visible("No saving to suggest")
}

test "a usual value is protected too, and stays so when its field is renamed" {
  var draft = dated()
  draft.fields.set_usual(:own(0), "sábado, 16/01")
  draft.places[0].values.clear()
  tab = open_with(draft)
  tab.click("Apply the suggestion")
  switch_protection(tab, "Data")
  rename_field(tab, "Data", "Dia")
  expect tab.is_checked(`Protect {Dia}`) and saved(tab).fields.own()[0].usual == "sábado, 16/01"
  expect sent_texts(tab) == dated_texts
}

test "an optional field isn't warned of as blank, and switching it is one step of Undo" {
  var draft = dated()
  draft.message = `{address} {Data}`
  draft.places[1].values.clear()
  (no_address, no_date) = (`{address} is blank for Centro and 1 more.`, `{Data} is blank for Lapa.`)
  no_text = "Lapa would get no text."
  tab = open_with(draft)
  expect tab.texts(css(".alert")) == [no_address, no_date]
  switch_optional(tab, "Data")
  expect tab.texts(css(".alert")) == [no_address, no_text] and not tab.is_checked(`Protect {Data}`)
  switch_optional(tab, "address")
  expect tab.texts(css(".alert")) == [no_text]
  tab.click("Undo")
  expect tab.texts(css(".alert")) == [no_address, no_text]
    and not tab.is_checked(`Make {address} optional`)
  tab.reload()
  expect tab.texts(css(".alert")) == [no_address, no_text]
  switch_optional(tab, "Data")
  expect saved(tab) == draft
}
