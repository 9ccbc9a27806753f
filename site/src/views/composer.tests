import random
import test_tabs { BrowserTab, css, open_tab, wait }
import ../draft { Draft }
import ../fixtures { pick }
import ../sample
import ../visits { add_field, open_with, rename_field, saved, switch_protection, total, town }

with test_tabs

test "the bill follows the typing, and the message outlasts a reload" {
  tab = open_with(town())
  tab.type("Message", `Vacina: {address}`)
  expect total(tab) == "R$ 166.00"
  tab.reload()
  expect tab.value("Message") == `Vacina: {address}`
  tab.type("Message", "")
  expect total(tab) == "R$ 0.00"
}

test "a field is inserted at the caret, and typing goes on after it" {
  tab = open_with(town())
  tab.type("Message", "Vá à !")
  tab.press("left")
  tab.click("Insert clinic")
  tab.press(",")
  tab.click("Insert address")
  expect tab.value("Message") == `Vá à {clinic},{address}!`
}

test "the editor highlights what's costly, what's filled in and what's locked" {
  tab = open_with(town())
  message = `Vá à {clinic}, é já 💉 São João a.example/{neighborhood}/x {bairro}`
  tab.type("Message", message)
  expect tab.texts(css(".highlights")) == [message]
  expect tab.texts(css(".highlights .tone-costly")) == ["á", "á", "💉", "ã", "ã"]
  expect tab.texts(css(".highlights .tone-field")) == [`{clinic}`, `{neighborhood}`]
  expect tab.texts(css(".highlights .tone-unknown")) == [`{bairro}`]
  expect tab.texts(css(".highlights .lock-link")) == ["a.example/", "/x"]
  expect tab.texts(css(".highlights .lock-protected")).join("") == "São João"
}

test "a character is said to count twice only where it does" {
  tab = open_with(town())
  tab.type("Message", "[a]")
  expect tab.texts(css(".highlights .tone-extended")) == ["[", "]"]
  tab.type("Message", "[ã]")
  expect tab.count(css(".highlights .tone-extended")) == 0
}

test "the highlights work with no neighborhoods" {
  var empty = town()
  empty.places.clear()
  expect open_with(empty).texts(css(".highlights .tone-costly")) == ["çã"]
}

test "the writer is warned of a misspelled field, a blank one and a broken link" {
  tab = open_with(town())
  expect tab.count(css(".alert")) == 0
  tab.type("Message", `{bairro} {bairro} {clinic} {address} a.example/{neighborhood}`)
  expect tab.texts(css(".alert")) == [
    `{bairro} isn't a field, so it would be sent unfilled.`,
    `{clinic} is blank for Porto Sul.`,
    `A space in {neighborhood} breaks the link for Porto Sul.`,
  ]
}

test "each warning is given once, in the order that its placeholder first comes" {
  var draft = sample.vaccination_day()
  draft.places.truncate(1)
  (draft.places[0].clinic, draft.places[0].address) = ("", "Rua 1")
  draft.message = `v.example/{address} {Dia} {clinic} {Dia} {address}`
  expect open_with(draft).texts(css(".alert")) == [
    `A space in {address} breaks the link for Centro.`,
    `{Dia} isn't a field, so it would be sent unfilled.`,
    `{clinic} is blank for Centro.`,
  ]
}

test "a broken link is warned of when its domain comes from a field" {
  var draft = town()
  draft.message = `Veja {clinic}/{neighborhood}`
  (draft.places[0].name, draft.places[0].clinic) = ("Boa Vista", "UBS Norte")
  (draft.places[1].name, draft.places[1].clinic) = ("Centro", "vacina.example")
  (draft.places[2].name, draft.places[2].clinic) = ("Jardim Conceição", "vacina.example")
  expect open_with(draft).texts(css(".alert"))
    == [`A space in {neighborhood} breaks the link for Jardim Conceição.`]
}

fn clear_message(tab: BrowserTab) {
  tab.press_in("Message", "ctrl+a")
  tab.press("backspace")
  expect tab.value("Message") == ""
}

fn expect_message(tab: BrowserTab, message: Str) {
  expect tab.value("Message") == message and saved(tab).message == message
}

test "Ctrl+Z after the page's Undo doesn't double the message" {
  tab = open_tab("/")
  clear_message(tab)
  tab.click("Undo")
  tab.press_in("Message", "ctrl+z")
  expect_message(tab, sample.vaccination_day().message)
  expect total(tab) == "R$ 70,072.00"
}

test "Ctrl+Z takes out a field that was inserted, and then takes back the typing" {
  tab = open_tab("/")
  clear_message(tab)
  tab.click("Insert neighborhood")
  tab.press("ctrl+z")
  expect_message(tab, "")
  tab.press("ctrl+z")
  expect_message(tab, sample.vaccination_day().message)
}

type Step = key | backspace | clear | insert | pause | page_undo | page_redo | switch | go_back

const editing_keys: List<Text> = ["a", "b", "home", "left"]

// The browser's own Undo reaches the message from another field too.
const history_keys: List<(Text, Text)> = [
  ("Message", "ctrl+z"),
  ("Message", "ctrl+z"),
  ("Message", "ctrl+shift+z"),
  ("Message", "ctrl+y"),
  ("Price of a segment", "ctrl+z"),
  ("Price of a segment", "ctrl+shift+z"),
]

// These run in Chromium, so there are a few seeds in place of 200 generated lists.
test "undoing and redoing give only a text that the message has been, and change nothing else" {
  set_time_limit(120s)
  var dice = random.new(each(0..4))
  var seen: List<Text> = [town().message]
  tab = open_with(town())
  tab.click("Fields")
  deck: List<Step> = Step.all + [:go_back, :go_back, :go_back]
  for _ in 0..40 {
    before = saved(tab)
    match pick(edit dice, deck) {
      :key => tab.press_in("Message", pick(edit dice, editing_keys))
      :backspace => tab.press_in("Message", "backspace")
      :clear => clear_message(tab)
      :insert => {
        tab.click("Insert clinic")
        inserted = tab.value("Message")
        tab.press("ctrl+z")
        expect_message(tab, before.message)
        tab.press("ctrl+shift+z")
        expect_message(tab, inserted)
      }
      :pause => wait(1s)
      :page_undo => if tab.is_enabled("Undo") { tab.click("Undo") }
      :page_redo => if tab.is_enabled("Redo") { tab.click("Redo") }
      :switch => tab.click(`Protect {clinic}`)
      :go_back => {
        (target, keys) = pick(edit dice, history_keys)
        tab.press_in(target, keys)
        expect seen.has(tab.value("Message"))
        expect Draft { ..saved(tab), message: before.message } == before
      }
    }

    expect saved(tab).message == tab.value("Message")
    seen.push(tab.value("Message"))
  }
}

test "Ctrl+Z takes back a burst of typing and no other edit, and typing goes on from there" {
  tab = open_with(town())
  tab.press_in("Message", "home")
  for key in ["O", "i", "space"] { tab.press(key) }
  tab.click("Apply the suggestion")
  accepted = saved(tab).accepted
  tab.press_in("Message", "ctrl+z")
  expect saved(tab) == Draft { ..town(), accepted } and not accepted.is_empty()
  tab.press("ctrl+y")
  tab.press("!")
  expect_message(tab, `Oi !Vacinação: {address}`)
}

test "Ctrl+Z doesn't take back another tab's message, but outlasts its other edits" {
  first = open_with(town())
  second = open_tab("/")
  first.type("Message", "Oi")
  switch_protection(second, "clinic")
  first.press("ctrl+z")
  expect_message(first, town().message)
  first.press("ctrl+shift+z")
  second.type("Message", "Olá")
  first.press("ctrl+z")
  expect_message(first, "Olá")
}

test "Ctrl+Z doesn't go back past a renaming, but the page's Undo does" {
  tab = open_tab("/")
  add_field(tab, "Data", usual: "hoje")
  tab.type("Message", `Vacina {Data}`)
  rename_field(tab, "Data", "Dia")
  tab.press_in("Message", "ctrl+z")
  expect_message(tab, `Vacina {Dia}`)
  expect total(tab) == "R$ 24,960.00"
  tab.click("Undo")
  expect_message(tab, `Vacina {Data}`)
  expect total(tab) == "R$ 24,960.00"
}
