import test_tabs { css, open_tab }
import ../fixtures { padded }
import ../visits { exported, open_with, table_rows, total, town }

with test_tabs

test "each change is listed with its advice and what it saves" {
  expect table_rows(open_with(town())) == [
    "Vacinação → Vacinacao | 3 | Suggested | R$ 140.00",
    "Goiás → Goias | 1 | Suggested | R$ 40.00",
    "Avenida → Av. | 1 | Suggested | R$ 20.00",
    "Pará → Para | 1 | No saving | R$ 0.00",
    "Rua → Rª | 1 | Costs more | −R$ 100.00",
  ]
}

test "changes can be switched one at a time, and the advice follows" {
  tab = open_with(town())
  tab.click("Vacinação → Vacinacao")
  expect total(tab) == "R$ 166.00" and tab.is_visible("Save R$ 40.00")
  tab.click("Rua → Rª")
  tab.click("Pará → Para")
  expect total(tab) == "R$ 266.00"
  expect tab.texts(css("td .badge"))
    == ["In use", "Suggested", "Suggested", "Not needed", "Turn off"]
  tab.click("Apply the suggestion")
  expect total(tab) == "R$ 126.00" and not tab.is_checked("Rua → Rª")
  tab.click("Avenida → Av.")
  expect total(tab) == "R$ 146.00"
}

test "a change that would raise the bill isn't made, and costs nothing" {
  tab = open_with(town())
  tab.type("Message", `{address}`)
  tab.click("Rua → Rª")
  expect total(tab) == "R$ 163.00" and tab.texts(css(".bubble")) == [town().places[0].address]
  expect table_rows(tab).has("Rua → Rª | 1 | Not needed | R$ 0.00")
}

test "a change that's turned on by hand never adds a segment" {
  tab = open_tab("/")
  message = "Professora {"x".repeat(100)}"
  tab.type("Message", message)
  tab.click("Professora → Profª")
  expect exported(tab)[0] == [message, "GSM-7", "1"] and total(tab) == "R$ 24,960.00"
}

test "a change stays on, and is made just while it saves a segment" {
  tab = open_tab("/")
  padding = "x".repeat(80)
  tab.type("Message", "O país vacina {padding}")
  tab.click("país → pais")
  expect exported(tab)[0] == ["O pais vacina {padding}", "GSM-7", "1"]
  tab.type("Message", "O país vacina")
  expect exported(tab)[0] == ["O país vacina", "UCS-2", "1"] and tab.is_checked("país → pais")
  expect tab.texts(css(".bubble")) == ["O país vacina"]
  expect tab.count(css(".highlights .tone-changed")) == 0
  tab.type("Message", "O país vacina {padding}")
  expect exported(tab)[0] == ["O pais vacina {padding}", "GSM-7", "1"]
  expect tab.texts(css(".highlights .tone-changed")) == ["país"]
}

test "a costly character is highlighted even if a change wrote it" {
  tab = open_with(town())
  tab.type("Message", padded("Rua São João", 71))
  tab.click("Rua → Rª")
  expect tab.texts(css(".bubble .tone-costly")) == ["ª", "ã", "ã"]
}

test "protecting a word puts it back, even if its change was on" {
  tab = open_with(town())
  tab.click("Apply the suggestion")
  tab.click("Protect Vacinação")
  expect tab.has_text(css(".bubble"), "Vacinação") and total(tab) == "R$ 266.00"
  expect table_rows(tab).size == 4
}
