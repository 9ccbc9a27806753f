import test_tabs { BrowserTab, css, role }
import ../visits { add_field, open_with, saved, table_rows, total, town }

with test_tabs

fn texts(tab: BrowserTab) -> List<Text> {
  tab.click("Neighborhoods")
  tab.texts(css(".sent p"))
}

test "a new field has a button, and is filled in from each neighborhood's form or its usual value" {
  tab = open_with(town())
  add_field(tab, " Dia útil ", " sexta ")
  expect table_rows(tab) == [`{neighborhood}`, `{clinic}`, `{address}`, `{Dia útil} | sexta`]
  tab.type("Message", "Dia: ")
  tab.click("Insert Dia útil")
  expect tab.value("Message") == `Dia: {Dia útil}`
  expect tab.count(css(".highlights .tone-costly")) == 0
  tab.click("Neighborhoods")
  tab.click("Edit Lago")
  expect tab.value("Dia útil") == "" and tab.attribute("Dia útil", "placeholder") == "sexta"
  tab.type("Dia útil", " {"x".repeat(156)} ")
  tab.click("Save")
  tab.reload()
  expect texts(tab) == ["Dia: sexta", "Dia: {"x".repeat(156)}", "Dia: sexta"]
  expect total(tab) == "R$ 143.00"
  tab.click("Edit Lago")
  expect tab.value("Dia útil") == "x".repeat(156)
  tab.type("Dia útil", " ")
  tab.click("Save")
  expect texts(tab) == ["Dia: sexta", "Dia: sexta", "Dia: sexta"]
}

test "a blank field is warned of until it has a usual value, and each edit is one step of Undo" {
  tab = open_with(town())
  tab.type("Message", `Dia {Data}`)
  add_field(tab, "Data")
  expect tab.texts(css(".alert")) == [`{Data} is blank for Centro and 2 more.`]
  tab.click(`Edit {Data}`)
  tab.type("Usual value", "16/01")
  tab.click("Save")
  expect tab.count(css(".alert")) == 0 and tab.texts(css(".bubble")) == ["Dia 16/01"]
  tab.click("Undo")
  expect tab.texts(css(".alert")) == [`{Data} is blank for Centro and 2 more.`]
  tab.click("Undo")
  expect tab.texts(css(".alert")) == [`{Data} isn't a field, so it would be sent unfilled.`]
}

test "a new field's name is refused with the reason, and nothing changes" {
  tab = open_with(town())
  add_field(tab, "Posto", "UBS")
  expect tab.texts(role(:alert)) == ["“Posto” is a heading that import already knows."]
  expect saved(tab) == town() and tab.is_disabled("Undo")
}
