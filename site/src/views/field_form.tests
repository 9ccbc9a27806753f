import test_tabs { BrowserTab, css, open_tab, role }
import ../fixtures { dated, dated_texts }
import ../visits {
  add_field, open_field_form, open_place_form, open_with, saved, sent_texts, table_rows, total,
  town,
}

with test_tabs

test "a new field has a button, and is filled in from each neighborhood's form or its usual value" {
  tab = open_with(town())
  add_field(tab, " Dia útil ", " sexta ")
  expect table_rows(tab)
    == [`{neighborhood}`, `{clinic}`, `{address}`, `{Dia útil} Usual value: sexta`]
  tab.type("Message", "Dia: ")
  tab.click("Insert Dia útil")
  expect tab.value("Message") == `Dia: {Dia útil}`
  expect tab.count(css(".highlights .tone-costly")) == 0
  open_place_form(tab, "Lago")
  expect tab.value("Dia útil") == "" and tab.attribute("Dia útil", "placeholder") == "sexta"
  tab.type("Dia útil", " {"x".repeat(156)} ")
  tab.click("Save")
  tab.reload()
  expect sent_texts(tab) == ["Dia: sexta", "Dia: {"x".repeat(156)}", "Dia: sexta"]
  expect total(tab) == "R$ 143.00"
  open_place_form(tab, "Lago")
  expect tab.value("Dia útil") == "x".repeat(156)
  tab.type("Dia útil", " ")
  tab.click("Save")
  expect sent_texts(tab) == ["Dia: sexta", "Dia: sexta", "Dia: sexta"]
}

test "a blank field is warned of until it has a usual value, and each edit is one step of Undo" {
  tab = open_with(town())
  tab.type("Message", `Dia {Data}`)
  add_field(tab, "Data")
  expect tab.texts(css(".alert")) == [`{Data} is blank for Centro and 2 more.`]
  open_field_form(tab, "Data")
  tab.type("Usual value", "16/01")
  tab.click("Save")
  expect tab.count(css(".alert")) == 0 and tab.texts(css(".bubble")) == ["Dia 16/01"]
  tab.click("Undo")
  expect tab.texts(css(".alert")) == [`{Data} is blank for Centro and 2 more.`]
  tab.click("Undo")
  expect tab.texts(css(".alert")) == [`{Data} isn't a field, so it would be sent unfilled.`]
}

test "a new field's name is refused with the reason, and nothing changes" {
  tab = open_with(town())
  add_field(tab, "Posto", "UBS")
  expect tab.texts(role(:alert)) == ["“Posto” is a heading that import already knows."]
  expect saved(tab) == town() and tab.is_disabled("Undo")
}

test "renaming rewrites the message, changes no text, and is one step of Undo" {
  tab = open_with(dated())
  open_field_form(tab, "Data")
  tab.type("Name", "Dia da vacina")
  tab.type("Usual value", "hoje")
  tab.click("Save")
  expect tab.value("Message")
    == `Vacina em {neighborhood}: {Dia da vacina}, das {Horário}. Leve documento com foto.`
  expect sent_texts(tab) == dated_texts and total(tab) == "R$ 320.00"
  tab.click("Undo")
  expect saved(tab) == dated() and tab.is_disabled("Undo")
}

test "a refused renaming or removal says why, and changes nothing" {
  var draft = dated()
  draft.message += ` {Dia}`
  tab = open_with(draft)
  open_field_form(tab, "Data")
  tab.type("Usual value", "hoje")
  refusals = [
    ("horario", "There's already a field called “Horário”."),
    ("Cost", "“Cost” is one of the export's headings."),
    ("endereço", "“endereço” is a heading that import already knows."),
    (`a{b`, "A name can't have braces."),
    (
      "Dia",
      `The message already has {Dia}, and filling that in would change what's sent. Take it out first.`,
    ),
  ]
  for (name, reason) in refusals {
    tab.type("Name", name)
    tab.click("Save")
    expect tab.texts(role(:alert)) == [reason]
  }

  tab.click("Remove")
  expect tab.texts(role(:alert))
    == ["The message uses this field. Take it out of the message first."]
  expect saved(tab) == draft and tab.is_disabled("Undo")
}

test "a field that's not in the message is removed with its values, and Undo brings both back" {
  tab = open_with(dated())
  tab.type("Message", `das {Horário}`)
  before = saved(tab)
  open_field_form(tab, "Data")
  tab.click("Remove")
  expect not tab.is_visible("Insert Data") and tab.is_visible("Insert Horário")
  expect sent_texts(tab) == ["das 8h às 17h", "das 9h às 13h"]
  expect saved(tab).places.map(place => place.values.values()) == [[], ["9h às 13h"]]
  tab.click("Undo")
  expect saved(tab) == before
}

test "forms that are open while another tab replaces a field don't reach the new one" {
  first = open_with(dated())
  first.type("Message", `({Sala})`)
  (second, third) = (open_tab("/"), open_tab("/"))
  open_field_form(second, "Horário")
  open_place_form(third, "Lapa")
  open_field_form(first, "Horário")
  first.click("Remove")
  add_field(first, "Sala")
  second.click("Save")
  third.click("Save")
  expect second.texts(role(:alert)) == ["That field has been removed."]
  expect sent_texts(first) == ["()", "()"]
}

test "a value typed for a field that another tab undoes isn't kept for the next field" {
  first = open_with(town())
  add_field(first, "Sala")
  second = open_tab("/")
  open_place_form(second, "Lago")
  second.type("Sala", "12")
  first.click("Undo")
  second.click("Save")
  add_field(first, "Data")
  first.type("Message", `({Data})`)
  expect sent_texts(first) == ["()", "()", "()"]
}

test "a field's open form doesn't undo what another tab has done to that field" {
  first = open_with(dated())
  first.type("Message", "Oi")
  second = open_tab("/")
  open_field_form(first, "Horário")
  open_field_form(second, "Horário")
  second.type(each("Name", "Usual value"), "Hora")
  second.click("Save")
  before = saved(second)
  for button in ["Save", "Remove"] {
    first.click(button)
    expect saved(first) == before
    expect first.texts(css("dialog [role=alert]"))
      == ["This field was changed in another tab. Cancel, and open it again."]
  }
}
