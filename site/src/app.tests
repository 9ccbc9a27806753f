import test_tabs { BrowserTab, css, open_tab }
import ./advice
import ./campaign { Campaign }
import ./fixtures { campaign_for, without_spaces }
import ./model
import ./money { Price, Reais }
import ./visits {
  export_file, import_list, notice_lines, open_place_form, open_with, saved, switch_optional, total,
  town,
}

with test_tabs

test "a first visit shows the sample campaign" {
  tab = open_tab("/")
  expect total(tab) == "R$ 70,072.00"
  expect tab.count(css(".alert")) == 0
}

test "the example in README.md runs as it's shown" {
  tab = open_tab("/")
  expect tab.is_visible("14 accent removals and 4 abbreviations, for a total of R$ 29,936.00.")
  tab.click("Apply the suggestion")
  expect total(tab) == "R$ 29,936.00"
  import_list(
    tab,
    "Bairro;Posto;Referência;Público\nCentro;UBS Central;ao lado da escola;1.000\nLapa;UBS Lapa;;2.000",
  )
  expect notice_lines(tab) == ["Added “Referência” to your fields."]
  tab.type(
    "Message",
    `Amanhã tem vacina no bairro {neighborhood}, na {clinic}, {Referência}. Leve documento com foto.`,
  )
  expect total(tab) == "R$ 480.00" and tab.is_visible(`{Referência} is blank for Lapa.`)
  switch_optional(tab, "Referência")
  tab.click("Apply the suggestion")
  expect total(tab) == "R$ 240.00"
  expect export_file(tab).lines() == [
    "neighborhood,clinic,address,phones,message,encoding,segments,cost,Referência",
    `Centro,UBS Central,,1000,"Amanha tem vacina no bairro Centro, na UBS Central, ao lado da escola. `
      + `Leve documento com foto.",GSM-7,1,80.0000,ao lado da escola`,
    `Lapa,UBS Lapa,,2000,"Amanha tem vacina no bairro Lapa, na UBS Lapa. Leve documento com foto.",`
      + "GSM-7,1,160.0000,",
  ]
}

test "starting over asks first" {
  tab = open_with(town())
  tab.click("Start over from the sample")
  tab.click("Cancel")
  expect total(tab) == "R$ 266.00"
  tab.click("Start over from the sample")
  tab.click("Start over")
  expect total(tab) == "R$ 70,072.00"
}

test "every tab fits a phone" {
  tab = open_tab("/")
  tab.resize(360, 740)
  for name in ["Changes", "Neighborhoods", "Fields", "Rules"] {
    tab.click(name)
    expect not tab.overflows_horizontally(css("html"))
  }
}

test "20 fields with long names fit a phone, and leave the message and Save in view" {
  var draft = town()
  for i in 0..20 {
    _ = draft.fields.add("{"W".repeat(38)}{i}", usual: "W".repeat(80))
  }

  tab = open_with(draft)
  tab.resize(360, 740)
  expect tab.bounding_box("Message").y < 300.0
  tab.click("Fields")
  expect tab.count(css("tbody tr")) == 23 and not tab.overflows_horizontally(css("html"))
  expect tab.bounding_box("Edit \{{"W".repeat(38)}19}").x < 330.0
  open_place_form(tab, "Centro")
  expect not tab.overflows_horizontally(css("dialog")) and tab.bounding_box("Save").y < 700.0
}

test "random use never breaks the page, or the rules" {
  set_time_limit(120s)
  tab = open_with(town())
  for _ in 0..150 {
    tab.run_random_steps(1)
    check_against_saved_draft(tab)
  }
}

// Random steps type any text at all, which the plain model can't reword. So the versions come from
// the proved code, and the model counts them.
fn check_against_saved_draft(tab: BrowserTab) {
  draft = saved(tab)
  campaign = campaign_for(draft)
  choice = campaign.choice_of(draft.accepted)
  expect total(tab) == money.show(cost(campaign, choice, draft.price))

  for mailing in campaign.mailings {
    (written, text) = (mailing.version.written, mailing.version.text(choice))
    expect text == written or model.count_segments(text) < model.count_segments(written)
  }

  // A tab's text doesn't say how much space there is between two words.
  sent = campaign.mailings.map(mailing => without_spaces(mailing.version.text(choice)))
  for bubble in tab.texts(css(".bubble")) { expect sent.has(without_spaces(bubble)) }

  plan = advice.advise(campaign, choice).plan
  saving = cost(campaign, choice, draft.price) - cost(campaign, plan, draft.price)
  expect tab.texts(css(".suggestion strong"))
    == [if saving > 0 { "Save {money.show(saving)}" } else { "No saving to suggest" }]
}

fn cost(campaign: Campaign, choice: [Bool], price: Price) -> Reais {
  price * campaign.mailings.sum(mailing => {
    model.count_segments(mailing.version.text(choice)) * mailing.place.audience
  })
}
