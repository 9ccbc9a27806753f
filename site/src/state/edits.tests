// The page's Undo, and then Ctrl+Z in the message.
import json
import random
import test_tabs { BrowserTab, open_tab, wait }
import ../fixtures { pick }
import ../sample
import ../visits { add_field, open_with, rename_field, saved, switch_protection, total, town }

with test_tabs

test "Undo takes back a burst of typing, or a whole suggestion, as one step" {
  tab = open_with(town())
  expect tab.is_disabled("Undo")
  tab.type("Message", "Olá")
  tab.type("Message", `Olá: {address}`)
  tab.click("Apply the suggestion")
  tab.type("Message", "Oi")
  wait(1s)
  tab.type("Message", "Tchau")
  tab.click("Undo")
  expect tab.value("Message") == "Oi"
  tab.click("Undo")
  expect total(tab) == "R$ 126.00"
  tab.click("Undo")
  expect total(tab) == "R$ 266.00" and tab.value("Message") == `Olá: {address}`
  tab.click("Undo")
  expect tab.value("Message") == town().message and tab.is_disabled("Undo")
  tab.click("Redo")
  expect tab.value("Message") == `Olá: {address}`
}

test "Undo takes back the last 100 edits" {
  set_time_limit(120s)
  tab = open_tab("/")
  tab.click("Fields")
  for _ in 0..101 { tab.click(`Protect {clinic}`) }
  for _ in 0..100 {
    expect tab.is_enabled("Undo")
    tab.click("Undo")
  }

  expect tab.is_disabled("Undo") and tab.is_checked(`Protect {clinic}`)
}

test "two tabs share the draft, and neither can undo the other's work" {
  first = open_with(town())
  second = open_tab("/")
  first.type("Message", "Oi")
  second.type("Price of a segment", "1")
  first.type("Message", "Olá")
  second.press("enter")
  expect total(first) == "R$ 1,230.00" and second.value("Message") == "Olá"
  expect first.is_disabled("Undo")
}

test "Undo and Redo keep a neighborhood that another tab has saved and this one hasn't heard of" {
  tab = open_with(town())
  for message in [`Oi {address}`, `Olá {address}`] {
    tab.type("Message", message)
    wait(1s)
  }

  tab.click("Undo")
  var other = saved(tab)
  _ = other.add_place(town().places[0])
  tab.store(:local, "draft", json.encode(other), is_heard: false)
  tab.click(each("Undo", "Redo", "Insert clinic", "Rua → Rª"))
  if tab.is_enabled("Undo") { tab.click("Undo") }
  expect saved(tab).places == other.places
}

fn clear_message(tab: BrowserTab) {
  tab.press_in("Message", "ctrl+a")
  tab.press("backspace")
  expect tab.value("Message") == ""
}

fn expect_message(tab: BrowserTab, message: Str) {
  expect tab.value("Message") == message and saved(tab).message == message
}

test "Ctrl+Z takes back a burst of typing and no other edit, and typing goes on from there" {
  tab = open_with(town())
  tab.press_in("Message", "home")
  for key in ["O", "i", "space"] { tab.press(key) }
  tab.click("Apply the suggestion")
  accepted = saved(tab).accepted
  tab.press_in("Message", "ctrl+z")
  expect saved(tab) == Draft { ..town(), accepted } and not accepted.is_empty()
  tab.press("ctrl+y")
  tab.press("!")
  expect_message(tab, `Oi !Vacinação: {address}`)
}

test "Ctrl+Z takes out a field that was inserted, and then takes back the typing" {
  tab = open_tab("/")
  clear_message(tab)
  tab.click("Insert neighborhood")
  tab.press("ctrl+z")
  expect_message(tab, "")
  tab.press("ctrl+z")
  expect_message(tab, sample.vaccination_day().message)
}

test "Ctrl+Z after the page's Undo doesn't double the message" {
  tab = open_tab("/")
  clear_message(tab)
  tab.click("Undo")
  tab.press_in("Message", "ctrl+z")
  expect_message(tab, sample.vaccination_day().message)
  expect total(tab) == "R$ 70,072.00"
}

test "Ctrl+Z doesn't go back past a renaming, but the page's Undo does" {
  tab = open_tab("/")
  add_field(tab, "Data", usual: "hoje")
  tab.type("Message", `Vacina {Data}`)
  rename_field(tab, "Data", "Dia")
  tab.press_in("Message", "ctrl+z")
  expect_message(tab, `Vacina {Dia}`)
  expect total(tab) == "R$ 24,960.00"
  tab.click("Undo")
  expect_message(tab, `Vacina {Data}`)
  expect total(tab) == "R$ 24,960.00"
}

test "Ctrl+Z doesn't take back another tab's message, but outlasts its other edits" {
  first = open_with(town())
  second = open_tab("/")
  first.type("Message", "Oi")
  switch_protection(second, "clinic")
  first.press("ctrl+z")
  expect_message(first, town().message)
  first.press("ctrl+shift+z")
  second.type("Message", "Olá")
  first.press("ctrl+z")
  expect_message(first, "Olá")
}

type Step = key | backspace | clear | insert | pause | page_undo | page_redo | switch | go_back

const editing_keys: List<Text> = ["a", "b", "home", "left"]

// The browser's own Undo reaches the message from another field too.
const history_keys: List<(Text, Text)> = [
  ("Message", "ctrl+z"),
  ("Message", "ctrl+z"),
  ("Message", "ctrl+shift+z"),
  ("Message", "ctrl+y"),
  ("Price of a segment", "ctrl+z"),
  ("Price of a segment", "ctrl+shift+z"),
]

// These run in Chromium, so there are a few seeds in place of 200 generated lists.
test "undoing and redoing give only a text that the message has been, and change nothing else" {
  set_time_limit(120s)
  var dice = random.new(each(0..4))
  var seen: List<Text> = [town().message]
  tab = open_with(town())
  tab.click("Fields")
  deck: List<Step> = Step.all + [:go_back, :go_back, :go_back]
  for _ in 0..40 {
    before = saved(tab)
    match pick(edit dice, deck) {
      :key => tab.press_in("Message", pick(edit dice, editing_keys))
      :backspace => tab.press_in("Message", "backspace")
      :clear => clear_message(tab)
      :insert => {
        tab.click("Insert clinic")
        inserted = tab.value("Message")
        tab.press("ctrl+z")
        expect_message(tab, before.message)
        tab.press("ctrl+shift+z")
        expect_message(tab, inserted)
      }
      :pause => wait(1s)
      :page_undo => if tab.is_enabled("Undo") { tab.click("Undo") }
      :page_redo => if tab.is_enabled("Redo") { tab.click("Redo") }
      :switch => tab.click(`Protect {clinic}`)
      :go_back => {
        (target, keys) = pick(edit dice, history_keys)
        tab.press_in(target, keys)
        expect seen.has(tab.value("Message"))
        expect Draft { ..saved(tab), message: before.message } == before
      }
    }

    expect saved(tab).message == tab.value("Message")
    seen.push(tab.value("Message"))
  }
}
