import test_tabs { css }
import ../sample
import ../visits { open_with, total, town }

with test_tabs

test "the bill follows the typing, and the message outlasts a reload" {
  tab = open_with(town())
  tab.type("Message", `Vacina: {address}`)
  expect total(tab) == "R$ 166.00"
  tab.reload()
  expect tab.value("Message") == `Vacina: {address}`
  tab.type("Message", "")
  expect total(tab) == "R$ 0.00"
}

test "a field is inserted at the caret, and typing goes on after it" {
  tab = open_with(town())
  tab.type("Message", "Vá à !")
  tab.press("left")
  tab.click("Insert clinic")
  tab.press(",")
  tab.click("Insert address")
  expect tab.value("Message") == `Vá à {clinic},{address}!`
}

test "the editor highlights what's costly, what's filled in and what's locked" {
  tab = open_with(town())
  message = `Vá à {clinic}, é já 💉 São João a.example/{neighborhood}/x {bairro}`
  tab.type("Message", message)
  expect tab.texts(css(".highlights")) == [message]
  expect tab.texts(css(".highlights .tone-costly")) == ["á", "á", "💉", "ã", "ã"]
  expect tab.texts(css(".highlights .tone-field")) == [`{clinic}`, `{neighborhood}`]
  expect tab.texts(css(".highlights .tone-unknown")) == [`{bairro}`]
  expect tab.texts(css(".highlights .lock-link")) == ["a.example/", "/x"]
  expect tab.texts(css(".highlights .lock-protected")).join("") == "São João"
}

test "a character is said to count twice only where it does" {
  tab = open_with(town())
  tab.type("Message", "[a]")
  expect tab.texts(css(".highlights .tone-extended")) == ["[", "]"]
  tab.type("Message", "[ã]")
  expect tab.count(css(".highlights .tone-extended")) == 0
}

test "the highlights work with no neighborhoods" {
  var empty = town()
  empty.places.clear()
  expect open_with(empty).texts(css(".highlights .tone-costly")) == ["çã"]
}

test "the writer is warned of a misspelled field, a blank one and a broken link" {
  tab = open_with(town())
  expect tab.count(css(".alert")) == 0
  tab.type("Message", `{bairro} {bairro} {clinic} {address} a.example/{neighborhood}`)
  expect tab.texts(css(".alert")) == [
    `{bairro} isn't a field, so it would be sent unfilled.`,
    `{clinic} is blank for Porto Sul.`,
    `A space in {neighborhood} breaks the link for Porto Sul.`,
  ]
}

test "each warning is given once, in the order that its placeholder first comes" {
  var draft = sample.vaccination_day()
  draft.places.truncate(1)
  (draft.places[0].clinic, draft.places[0].address) = ("", "Rua 1")
  draft.message = `v.example/{address} {Dia} {clinic} {Dia} {address}`
  expect open_with(draft).texts(css(".alert")) == [
    `A space in {address} breaks the link for Centro.`,
    `{Dia} isn't a field, so it would be sent unfilled.`,
    `{clinic} is blank for Centro.`,
  ]
}

test "a broken link is warned of when its domain comes from a field" {
  var draft = town()
  draft.message = `Veja {clinic}/{neighborhood}`
  (draft.places[0].name, draft.places[0].clinic) = ("Boa Vista", "UBS Norte")
  (draft.places[1].name, draft.places[1].clinic) = ("Centro", "vacina.example")
  (draft.places[2].name, draft.places[2].clinic) = ("Jardim Conceição", "vacina.example")
  expect open_with(draft).texts(css(".alert"))
    == [`A space in {neighborhood} breaks the link for Jardim Conceição.`]
}
