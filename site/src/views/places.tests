import test_tabs { css }
import ../fixtures { padded }
import ../visits { open_place_form, open_places, table_rows, total, town }

with test_tabs

test "every version is listed as it will be sent" {
  tab = open_places()
  tab.click("Apply the suggestion")
  expect table_rows(tab) == [
    "Centro {padded("Vacinacao: Rua", 100)} | 100 | 1 Basic | 1,000 | R$ 100.00",
    "Lago {padded("Vacinacao: Av. Goias", 160)} | 160 | 1 Basic | 200 | R$ 20.00",
    "Porto Sul {padded("Vacinação: São João Pará", 80)} | 80 | 2 Unicode | 30 | R$ 6.00",
  ]
  tab.click("Preview Lago")
  expect tab.is_visible("1 × 200 phones")
}

test "the page still makes sense when the last neighborhood has gone" {
  tab = open_places()
  for place in town().places {
    open_place_form(tab, place.name)
    tab.click("Remove")
  }

  expect total(tab) == "R$ 0.00" and tab.is_visible("There are no neighborhoods yet.")
  expect tab.is_visible("Add a neighborhood to see its message here.")
}

test "an edited clinic is filled in, and its length counts what takes two places" {
  tab = open_places()
  tab.type("Message", `{neighborhood}: {clinic}`)
  open_place_form(tab, "Centro")
  tab.type("Name", "Sé")
  tab.type("Clinic", "UBS [2]")
  tab.click("Save")
  expect table_rows(tab)[0] == "Sé Sé: UBS [2] | 13 | 1 Basic | 1,000 | R$ 100.00"
}

test "a repeat that's typed is billed, and warned of until it's changed" {
  tab = open_places()
  tab.click("Add a neighborhood")
  tab.type("Name", "LAGO")
  tab.type("Clinic", "ubs 2")
  tab.type("Address", town().places[1].address)
  tab.type("Phones to text", "10")
  tab.click("Save")
  tab.reload()
  expect total(tab) == "R$ 269.00"
  expect tab.texts(css(".alert"))
    == ["Lago is repeated, with the same clinic and address. Every row is billed."]
  open_place_form(tab, "LAGO")
  tab.type("Address", "Rua 9")
  tab.click("Save")
  expect tab.count(css(".alert")) == 0
}
