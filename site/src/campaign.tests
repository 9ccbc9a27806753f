import ./changes { Abbreviation }
import ./fixtures { campaign_of, padded }
import ./neighborhood { Audience }

test "each version's segments are multiplied by its own audience" {
  campaign = campaign_of([
    (padded("Centro", 140), 1000), (padded("Japão", 140), 30), (padded("Japão", 161), 2),
  ])
  expect campaign.changes == [Change { kind: :accent, from: "Japão", to: "Japao" }]
  expect campaign.total(campaign.choice_of([])) == 1000 + 3 * 30 + 3 * 2
  expect campaign.total(campaign.choice_of(campaign.changes)) == 1000 + 30 + 2 * 2
}

test "a link or a protected phrase that a field completes is left alone" {
  address = padded("Avenida", 40)
  place = Neighborhood { id: 1, name: "Japão", clinic: "João", address, audience: 1 }
  abbreviations = [Abbreviation { long: "Avenida", short: "Av." }]
  policy = Policy { abbreviations, accents: [:tilde], protected: ["São João"] }
  campaign = Campaign(
    `{neighborhood}: São {clinic} a.example/{neighborhood} {address}`,
    Fields(),
    [place],
    policy,
  )
  expect campaign.mailings[0].version.text(campaign.choice_of(campaign.changes))
    == "Japao: São João a.example/Japão {padded("Av.", 36)}"
}

test "a version gets all the changes that are on if they save it a segment, and otherwise none" {
  texts = [
    padded("Rua Japão", 70), padded("Rua Japão", 71), padded("Rua Japão João", 100), "", "Sé",
  ]
  campaign = campaign_of(texts.map(text => (text, Audience(1))), [("Rua", "R.")], ["João"])
  expect campaign.mailings.map(mailing => mailing.version.text([true, true]))
    == [texts[0], padded("R. Japao", 70), texts[2], "", "Sé"]
  expect campaign.total([true, true]) == 1 + 1 + 2 + 0 + 1
}

expect campaign_of([]).total([]) == 0
