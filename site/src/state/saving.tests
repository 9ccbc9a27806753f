import csv
import json
import test_tabs { BrowserTab, css, open_tab }
import ../visits { export_file, exported, saved, total, town }

with test_tabs

fn open_with_saved(text: Str) -> BrowserTab {
  tab = open_tab("/")
  tab.store(:local, "draft", text)
  tab.reload()
  tab
}

// The page wrote this before there were fields, once the sample's suggestion had been applied.
const before_fields: Str = embed "before_fields.json"

test "work that was saved before there were fields opens with the same bill and columns" {
  tab = open_with_saved(before_fields)
  expect total(tab) == "R$ 29,936.00" and tab.count(css(".alert")) == 0
  expect csv.rows(export_file(tab), ',').all(cells => cells.size == 8)
}

// The page wrote this before a field could be optional. Its {Obs} is blank for everyone.
const before_optional: Str = embed "before_optional.json"

test "work that was saved before optional fields opens with none, and the same texts and bill" {
  tab = open_with_saved(before_optional)
  expect total(tab) == "R$ 320.00"
  expect exported(tab) == [
    ["Vacina em Centro: sábado, 16/01, das 8h às 17h, . Leve documento com foto.", "UCS-2", "2"],
    ["Vacina em Lapa: domingo, 17/01, das 9h às 13h, . Leve documento com foto.", "GSM-7", "1"],
  ]
  expect tab.texts(css(".alert")) == [`{Obs} is blank for Centro and 1 more.`]
  tab.click("Fields")
  for name in ["neighborhood", "clinic", "address", "Data", "Horário", "Obs"] {
    expect not tab.is_checked("Make \{{name}} optional")
  }
}

const unreadable_notice = "Your saved work couldn't be read, so this is the sample."

test "a saved draft that's cut off gives the sample, and the page says why" {
  text = json.encode(town())
  tab = open_with_saved(text.first_bytes(text.size / 2))
  expect total(tab) == "R$ 70,072.00"
  expect tab.texts(css(".alert")) == [unreadable_notice]
}

test "the notice stays until the writer edits the sample, and the damaged text is kept" {
  tab = open_with_saved(`{"message":"Vac`)
  tab.click("Next neighborhood")
  tab.reload()
  expect tab.is_visible(unreadable_notice)
  tab.type("Message", "Oi")
  expect not tab.is_visible(unreadable_notice) and saved(tab).message == "Oi"
  expect tab.stored(:local, "draft.unread") == `{"message":"Vac`
}

// Each of these is sound JSON, but no draft.
const spoilers: List<(Text, Text)> = [
  (`"audience":30`, `"audience":-30`),
  (`"audience":30`, `"audience":"trinta"`),
  (`"price":0.1`, `"price":99.1`),
  (`"places"`, `"bairros"`),
  (`"tilde"`, `"til"`),
]

// Opening the page takes a second or two, so this tries five places and not 200 generated ones.
test "however a draft is damaged, the sample never stands in for it without a word" {
  sound = json.encode(town())
  trial = each(0..spoilers.size)
  at = sound.first_bytes((sound.size - 1) * trial / (spoilers.size - 1)).size
  (good, bad) = spoilers[trial]
  text = each(sound[..at], sound[at..], "{sound[..at]}#{sound[at..]}", sound.replace(good, bad))
  tab = open_with_saved(text)
  is_sample = tab.value("Message") == sample.vaccination_day().message
  expect tab.is_visible(unreadable_notice) == is_sample
}
