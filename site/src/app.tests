import csv
import json
import test_tabs { BrowserTab, css, open_tab, wait }
import ./advice
import ./campaign { Campaign }
import ./fixtures { campaign_for, dated, padded, without_spaces }
import ./model
import ./money { Price, Reais }
import ./visits { export_file, exported, open_place_form, open_with, saved, total, town }

with test_tabs

test "a first visit shows the sample campaign" {
  tab = open_tab("/")
  expect total(tab) == "R$ 70,072.00"
  expect tab.count(css(".alert")) == 0
}

const unreadable_notice = "Your saved work couldn't be read, so this is the sample."

fn open_with_saved(text: Str) -> BrowserTab {
  tab = open_tab("/")
  tab.store(:local, "draft", text)
  tab.reload()
  tab
}

test "a saved draft that's cut off gives the sample, and the page says why" {
  text = json.encode(town())
  tab = open_with_saved(text.first_bytes(text.size / 2))
  expect total(tab) == "R$ 70,072.00"
  expect tab.texts(css(".alert")) == [unreadable_notice]
}

test "the notice stays until the writer edits the sample, and the damaged text is kept" {
  tab = open_with_saved(`{"message":"Vac`)
  tab.click("Next neighborhood")
  tab.reload()
  expect tab.is_visible(unreadable_notice)
  tab.type("Message", "Oi")
  expect not tab.is_visible(unreadable_notice) and saved(tab).message == "Oi"
  expect tab.stored(:local, "draft.unread") == `{"message":"Vac`
}

// Each of these is sound JSON, but no draft.
const spoilers: List<(Text, Text)> = [
  (`"audience":30`, `"audience":-30`),
  (`"audience":30`, `"audience":"trinta"`),
  (`"price":0.1`, `"price":99.1`),
  (`"places"`, `"bairros"`),
  (`"tilde"`, `"til"`),
]

// Opening the page takes a second or two, so this tries five places and not 200 generated ones.
test "however a draft is damaged, the sample never stands in for it without a word" {
  sound = json.encode(town())
  trial = each(0..spoilers.size)
  at = sound.first_bytes((sound.size - 1) * trial / (spoilers.size - 1)).size
  (good, bad) = spoilers[trial]
  text = each(sound[..at], sound[at..], "{sound[..at]}#{sound[at..]}", sound.replace(good, bad))
  tab = open_with_saved(text)
  is_sample = tab.value("Message") == sample.vaccination_day().message
  expect tab.is_visible(unreadable_notice) == is_sample
}

test "Undo takes back a burst of typing, or a whole suggestion, as one step" {
  tab = open_with(town())
  expect tab.is_disabled("Undo")
  tab.type("Message", "Olá")
  tab.type("Message", `Olá: {address}`)
  tab.click("Apply the suggestion")
  tab.type("Message", "Oi")
  wait(1s)
  tab.type("Message", "Tchau")
  tab.click("Undo")
  expect tab.value("Message") == "Oi"
  tab.click("Undo")
  expect total(tab) == "R$ 126.00"
  tab.click("Undo")
  expect total(tab) == "R$ 266.00" and tab.value("Message") == `Olá: {address}`
  tab.click("Undo")
  expect tab.value("Message") == town().message and tab.is_disabled("Undo")
  tab.click("Redo")
  expect tab.value("Message") == `Olá: {address}`
}

test "Undo takes back the last 100 edits" {
  set_time_limit(120s)
  tab = open_tab("/")
  tab.click("Fields")
  for _ in 0..101 { tab.click(`Protect {clinic}`) }
  for _ in 0..100 {
    expect tab.is_enabled("Undo")
    tab.click("Undo")
  }

  expect tab.is_disabled("Undo") and tab.is_checked(`Protect {clinic}`)
}

test "two tabs share the draft, and neither can undo the other's work" {
  first = open_with(town())
  second = open_tab("/")
  first.type("Message", "Oi")
  second.type("Price of a segment", "1")
  first.type("Message", "Olá")
  second.press("enter")
  expect total(first) == "R$ 1,230.00" and second.value("Message") == "Olá"
  expect first.is_disabled("Undo")
}

test "Undo and Redo keep a neighborhood that another tab has saved and this one hasn't heard of" {
  tab = open_with(town())
  for message in [`Oi {address}`, `Olá {address}`] {
    tab.type("Message", message)
    wait(1s)
  }

  tab.click("Undo")
  var other = saved(tab)
  _ = other.add_place(town().places[0])
  tab.store(:local, "draft", json.encode(other), is_heard: false)
  tab.click(each("Undo", "Redo", "Insert clinic", "Rua → Rª"))
  if tab.is_enabled("Undo") { tab.click("Undo") }
  expect saved(tab).places == other.places
}

test "the export has each message as it was counted" {
  tab = open_with(town())
  tab.click("Apply the suggestion")
  lines = export_file(tab).lines()
  expect lines.size == 4
  expect lines[2].ends_with(",200,{padded("Vacinacao: Av. Goias", 160)},GSM-7,1,20.0000")
  expect lines[3].ends_with(",30,{padded("Vacinação: São João Pará", 80)},UCS-2,2,6.0000")
}

test "the export ends with what's filled in for each field, used or not, before any changes" {
  var draft = dated()
  _ = draft.fields.add(`Obs, "se houver"`, usual: "não")
  tab = open_with(draft)
  tab.click("Apply the suggestion")
  expect export_file(tab).lines() == [
    `neighborhood,clinic,address,phones,message,encoding,segments,cost,Data,Horário,"Obs, ""se houver"""`,
    `Centro,UBS Central,,1000,"Vacina em Centro: sabado, 16/01, das 8h às 17h. Leve documento com foto.",`
      + `GSM-7,1,80.0000,"sábado, 16/01",8h às 17h,não`,
    `Lapa,UBS Lapa,,2000,"Vacina em Lapa: domingo, 17/01, das 9h às 13h. Leve documento com foto.",`
      + `GSM-7,1,160.0000,"domingo, 17/01",9h às 13h,não`,
  ]
}

test "the sample's suggestion leaves alone the two neighborhoods where it saves nothing" {
  tab = open_tab("/")
  tab.click("Apply the suggestion")
  expect total(tab) == "R$ 29,936.00"
  (draft, rows) = (saved(tab), exported(tab))
  expect rows.size == 16
  expect rows[2][0]
    == "Sábado é dia de vacinação no bairro São João! Vá à Policlínica São João, Rua do Porto, 310, "
      + "das 8h às 17h, com o cartão do SUS. vacina.example"
  for at, place in draft.places {
    is_kept = place.name is "São João" | "Maracanã"
    expect (rows[at][0] == model.as_written(draft, place)) == is_kept
    expect rows[at][2] == if is_kept { "3" } else { "1" }
  }
}

// The page wrote this before there were fields, once the sample's suggestion had been applied.
const before_fields: Str = embed "before_fields.json"

test "work that was saved before there were fields opens with the same bill and columns" {
  tab = open_with_saved(before_fields)
  expect total(tab) == "R$ 29,936.00" and tab.count(css(".alert")) == 0
  expect csv.rows(export_file(tab), ',').all(cells => cells.size == 8)
}

// The page wrote this before a field could be optional. Its {Obs} is blank for everyone.
const before_optional: Str = embed "before_optional.json"

test "work that was saved before optional fields opens with none, and the same texts and bill" {
  tab = open_with_saved(before_optional)
  expect total(tab) == "R$ 320.00"
  expect exported(tab) == [
    ["Vacina em Centro: sábado, 16/01, das 8h às 17h, . Leve documento com foto.", "UCS-2", "2"],
    ["Vacina em Lapa: domingo, 17/01, das 9h às 13h, . Leve documento com foto.", "GSM-7", "1"],
  ]
  expect tab.texts(css(".alert")) == [`{Obs} is blank for Centro and 1 more.`]
  tab.click("Fields")
  for name in ["neighborhood", "clinic", "address", "Data", "Horário", "Obs"] {
    expect not tab.is_checked("Make \{{name}} optional")
  }
}

test "a change stays on, and is made just while it saves a segment" {
  tab = open_tab("/")
  padding = "x".repeat(80)
  tab.type("Message", "O país vacina {padding}")
  tab.click("país → pais")
  expect exported(tab)[0] == ["O pais vacina {padding}", "GSM-7", "1"]
  tab.type("Message", "O país vacina")
  expect exported(tab)[0] == ["O país vacina", "UCS-2", "1"] and tab.is_checked("país → pais")
  expect tab.texts(css(".bubble")) == ["O país vacina"]
  expect tab.count(css(".highlights .tone-changed")) == 0
  tab.type("Message", "O país vacina {padding}")
  expect exported(tab)[0] == ["O pais vacina {padding}", "GSM-7", "1"]
  expect tab.texts(css(".highlights .tone-changed")) == ["país"]
}

test "a change that's turned on by hand never adds a segment" {
  tab = open_tab("/")
  message = "Professora {"x".repeat(100)}"
  tab.type("Message", message)
  tab.click("Professora → Profª")
  expect exported(tab)[0] == [message, "GSM-7", "1"] and total(tab) == "R$ 24,960.00"
}

test "starting over asks first" {
  tab = open_with(town())
  tab.click("Start over from the sample")
  tab.click("Cancel")
  expect total(tab) == "R$ 266.00"
  tab.click("Start over from the sample")
  tab.click("Start over")
  expect total(tab) == "R$ 70,072.00"
}

test "every tab fits a phone" {
  tab = open_tab("/")
  tab.resize(360, 740)
  for name in ["Changes", "Neighborhoods", "Fields", "Rules"] {
    tab.click(name)
    expect not tab.overflows_horizontally(css("html"))
  }
}

test "20 fields with long names fit a phone, and leave the message and Save in view" {
  var draft = town()
  for i in 0..20 {
    _ = draft.fields.add("{"W".repeat(38)}{i}", usual: "W".repeat(80))
  }

  tab = open_with(draft)
  tab.resize(360, 740)
  expect tab.bounding_box("Message").y < 300.0
  tab.click("Fields")
  expect tab.count(css("tbody tr")) == 23 and not tab.overflows_horizontally(css("html"))
  expect tab.bounding_box("Edit \{{"W".repeat(38)}19}").x < 330.0
  open_place_form(tab, "Centro")
  expect not tab.overflows_horizontally(css("dialog")) and tab.bounding_box("Save").y < 700.0
}

test "random use never breaks the page, or the rules" {
  set_time_limit(120s)
  tab = open_with(town())
  for _ in 0..150 {
    tab.run_random_steps(1)
    check_against_saved_draft(tab)
  }
}

// Random steps type any text at all, which the plain model can't reword. So the versions come from
// the proved code, and the model counts them.
fn check_against_saved_draft(tab: BrowserTab) {
  draft = saved(tab)
  campaign = campaign_for(draft)
  choice = campaign.choice_of(draft.accepted)
  expect total(tab) == money.show(cost(campaign, choice, draft.price))

  for mailing in campaign.mailings {
    (written, text) = (mailing.version.written, mailing.version.text(choice))
    expect text == written or model.count_segments(text) < model.count_segments(written)
  }

  // A tab's text doesn't say how much space there is between two words.
  sent = campaign.mailings.map(mailing => without_spaces(mailing.version.text(choice)))
  for bubble in tab.texts(css(".bubble")) { expect sent.has(without_spaces(bubble)) }

  plan = advice.advise(campaign, choice).plan
  saving = cost(campaign, choice, draft.price) - cost(campaign, plan, draft.price)
  expect tab.texts(css(".suggestion strong"))
    == [if saving > 0 { "Save {money.show(saving)}" } else { "No saving to suggest" }]
}

fn cost(campaign: Campaign, choice: [Bool], price: Price) -> Reais {
  price * campaign.mailings.sum(mailing => {
    model.count_segments(mailing.version.text(choice)) * mailing.place.audience
  })
}
