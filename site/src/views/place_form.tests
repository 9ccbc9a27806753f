import json
import test_tabs { BrowserTab, css, open_tab }
import ../visits { import_list, open_place_form, open_places, open_with, saved, total, town }

with test_tabs

test "a neighborhood can be added, edited and removed" {
  tab = open_places()
  tab.click("Add a neighborhood")
  tab.type("Name", "Serra")
  tab.type("Phones to text", "40")
  tab.click("Save")
  expect total(tab) == "R$ 270.00"
  open_place_form(tab, "Centro")
  tab.type("Address", " Rua 1 ")
  tab.click("Save")
  expect total(tab) == "R$ 170.00" and tab.texts(css(".bubble")) == ["Vacinação: Rua 1"]
  open_place_form(tab, "Lago")
  tab.click("Remove")
  expect total(tab) == "R$ 110.00"
  expect tab.texts(css(".sent button")) == ["Centro", "Porto Sul", "Serra"]
}

test "a form that's wrong or abandoned changes nothing" {
  tab = open_places()
  open_place_form(tab, "Centro")
  tab.type("Phones to text", each("", "-5", "muitos", "1.5"))
  tab.click("Save")
  tab.click("Cancel")
  expect total(tab) == "R$ 266.00"
  tab.click("Add a neighborhood")
  expect tab.value("Name") == "" and tab.is_disabled("Save")
}

test "a Brazilian 12.000 is never taken for 12" {
  tab = open_places()
  open_place_form(tab, "Centro")
  tab.type("Phones to text", "12.000")
  tab.click("Save")
  expect total(tab) == "R$ 266.00"
}

const reason = "This neighborhood has been changed, removed or replaced in another tab. "
  + "Cancel to see the list as it is now."

fn expect_refused(tab: BrowserTab) {
  before = saved(tab)
  for button in ["Save", "Remove"] {
    tab.click(button)
    expect tab.texts(css("dialog [role=alert]")) == [reason] and saved(tab) == before
  }
}

test "the form of a neighborhood that another tab removed doesn't reach the one that it added" {
  (first, second) = (open_tab("/"), open_tab("/"))
  open_place_form(first, "Beira-Rio")
  open_place_form(second, "Beira-Rio")
  second.click("Remove")
  second.click("Add a neighborhood")
  second.type("Name", "Vila Sul")
  second.type("Phones to text", "9000")
  second.click("Save")
  expect_refused(first)
  expect saved(first).places.last()?.name == "Vila Sul" and total(first) == "R$ 70,664.00"
}

test "an open form doesn't bring back an old address, or a row from before an import" {
  (first, second) = (open_tab("/"), open_tab("/"))
  open_place_form(first, "Centro")
  open_place_form(second, "Centro")
  second.type("Address", "Rua Nova, 1")
  second.click("Save")
  expect_refused(first)
  import_list(second, "bairro;público\nCentro;10")
  expect_refused(first)
}

test "a form is saved if another tab has only edited another neighborhood" {
  (first, second) = (open_tab("/"), open_tab("/"))
  open_place_form(first, "Centro")
  open_place_form(second, "Cruzeiro")
  second.type("Address", "Rua Nova, 1")
  second.click("Save")
  first.type("Phones to text", "7")
  first.click("Save")
  places = saved(second).places
  expect places[0].audience == 7 and places[14].address == "Rua Nova, 1" and places.size == 16
}

test "a form is saved if another tab has changed its neighborhood and undone that" {
  (first, second) = (open_tab("/"), open_tab("/"))
  open_place_form(first, "Centro")
  open_place_form(second, "Centro")
  second.type("Address", "Rua Nova, 1")
  second.click("Save")
  second.click("Undo")
  first.type("Phones to text", "200")
  first.click("Save")
  expect first.count(css("dialog")) == 0 and total(first) == "R$ 58,552.00"
  expect saved(first).places[0].address == "Avenida Brasil, 120"
}

// Another tab edits Centro and adds Serra, a moment before this one acts.
test "a form loses nothing that another tab has saved, even before this one has heard of it" {
  tab = open_places()
  is_adding = each(true, false)
  if is_adding { tab.click("Add a neighborhood") } else { open_place_form(tab, "Centro") }
  tab.type("Name", "Sé")
  tab.type("Phones to text", "7")
  var other = town()
  other.places[0].audience = 5
  other.places.push(Neighborhood { ..other.places[1], id: 3, name: "Serra" })
  tab.store(:local, "draft", json.encode(other), is_heard: false)
  tab.click("Save")
  expect saved(tab).places[..4] == other.places
  expect saved(tab).places[4..].map(place => place.name).join("")
    == if is_adding { "Sé" } else { "" }
}

test "the reason for a refusal is in view, even in a form with 20 fields on a phone" {
  var draft = town()
  for i in 0..20 { _ = draft.fields.add("Campo {i}") }
  tab = open_with(draft)
  tab.resize(360, 740)
  open_place_form(tab, "Centro")
  draft.places.remove(0)
  tab.store(:local, "draft", json.encode(draft))
  tab.click("Save")
  shown = tab.bounding_box(css("dialog [role=alert]"))
  expect 0.0 < shown.y and shown.y + shown.height <= tab.bounding_box("Save").y
}
