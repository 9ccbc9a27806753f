import ./fixtures { campaign_of, padded }

test "each version's segments are multiplied by its own audience" {
  campaign = campaign_of([
    (padded("Centro", 140), 1000), (padded("Japão", 140), 30), (padded("Japão", 161), 2),
  ])
  expect campaign.changes == [Change { kind: :accent, from: "Japão", to: "Japao" }]
  expect campaign.total(campaign.choice_of([])) == 1000 + 3 * 30 + 3 * 2
  expect campaign.total(campaign.choice_of(campaign.changes)) == 1000 + 30 + 2 * 2
}

test "a link or a protected phrase that a field completes is left alone" {
  place = Neighborhood { id: 1, name: "Japão", clinic: "João", address: "", audience: 1 }
  policy = Policy { accents: [:tilde], protected: ["São João"] }
  campaign = Campaign(`{neighborhood}: São {clinic} a.example/{neighborhood}`, [place], policy)
  expect campaign.mailings[0].version.text(campaign.choice_of(campaign.changes))
    == "Japao: São João a.example/Japão"
}

expect campaign_of([]).total([]) == 0
