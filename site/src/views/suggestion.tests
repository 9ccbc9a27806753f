import test_tabs { css, open_tab, wait }
import ../fixtures { padded }
import ../model
import ../neighborhood { Neighborhood }
import ../visits { exported, open_with, saved, total, town }

with test_tabs

// Centro and Lago each get down to one segment. Porto Sul keeps two, for its protected name.
test "applying the suggestion gives the total that it promised" {
  tab = open_with(town())
  expect tab.texts(css(".suggestion p > *"))
    == ["Save R$ 140.00", "2 accent removals and 1 abbreviation, for a total of R$ 126.00."]
  tab.click("Apply the suggestion")
  expect total(tab) == "R$ 126.00"
  expect tab.is_visible("R$ 140.00 less than as written") and tab.is_visible("No saving to suggest")
  expect tab.texts(css(".bubble")) == [padded("Vacinacao: Rua", 100)]
  expect tab.value("Message") == town().message
  expect tab.texts(css(".highlights .tone-changed")) == ["Vacinação"]
  tab.reload()
  expect total(tab) == "R$ 126.00"
  tab.click("Turn off all changes")
  expect total(tab) == "R$ 266.00"
}

test "the sample's suggestion leaves alone the two neighborhoods where it saves nothing" {
  tab = open_tab("/")
  tab.click("Apply the suggestion")
  expect total(tab) == "R$ 29,936.00"
  (draft, rows) = (saved(tab), exported(tab))
  expect rows.size == 16
  expect rows[2][0]
    == "Sábado é dia de vacinação no bairro São João! Vá à Policlínica São João, Rua do Porto, 310, "
      + "das 8h às 17h, com o cartão do SUS. vacina.example"
  for at, place in draft.places {
    is_kept = place.name is "São João" | "Maracanã"
    expect (rows[at][0] == model.as_written(draft, place)) == is_kept
    expect rows[at][2] == if is_kept { "3" } else { "1" }
  }
}

test "a change that a shorter message no longer needs can be turned off" {
  tab = open_with(town())
  tab.click("Apply the suggestion")
  expect not tab.is_visible("Turn off unneeded changes")
  tab.type("Message", `Hoje: {address}`)
  tab.click("Turn off unneeded changes")
  tab.type("Neighborhood to preview", "Lago")
  expect tab.texts(css(".bubble")) == [padded("Hoje: Avenida Goias", 159)]
  expect total(tab) == "R$ 126.00"
}

test "a large city's bill follows each key, and its suggestion waits for a pause" {
  var city = town()
  city.places = List.filled_by(100, id => Neighborhood { ..town().places[0], id })
  tab = open_with(city)
  tab.type("Message", `Amanhã: {address}{address}`)
  expect total(tab) == "R$ 30,000.00"
  expect tab.texts(css(".suggestion")) == ["Looking for savings…"]
  wait(1s)
  expect tab.is_visible("Save R$ 10,000.00")
}

test "a writer who already pays the least isn't told to shorten the message" {
  tab = open_with(town())
  tab.type("Message", "Vacinação hoje")
  expect tab.texts(css(".suggestion span")) == ["No phone gets more than one segment."]
}
