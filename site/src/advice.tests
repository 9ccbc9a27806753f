import ./fixtures { campaign_of, padded, pick_by }
import ./neighborhood { Audience }

// Returns what the recommended changes write, starting with none turned on.
fn recommended(campaign: Campaign) -> List<Text> {
  plan = advise(campaign, campaign.choice_of([])).plan
  var found = List<Text>()
  for number, change in campaign.changes {
    if plan[number] { found.push(change.to) }
  }

  found
}

test "accents that only pay when they all go are recommended together" {
  campaign = campaign_of([(padded("vacinação sábado", 100), 50)])
  expect advise(campaign, [false, false]) == Advice { plan: [true, true], stakes: [50, 50] }
}

test "nothing is recommended where it wouldn't save a segment" {
  expect recommended(campaign_of([(padded("vacinação", 70), 50)])) == []
  expect recommended(campaign_of([(padded("vacinação", 100), 0)])) == []
  expect recommended(campaign_of([(padded("vacinação João", 100), 50)], protected: ["João"])) == []
  expect recommended(campaign_of([(padded("Avenida", 165), 50)], [("Avenida", "Av.")])) == []
  expect recommended(campaign_of([])) == []
}

test "an abbreviation is recommended once it gets a version under the limit" {
  expect recommended(campaign_of([(padded("Avenida", 164), 50)], [("Avenida", "Av.")])) == ["Av."]
}

test "a change that helps one neighborhood and hurts another goes by their audiences" {
  helped = padded("João numero", 72)
  hurt = padded("não numero", 100)
  expect recommended(campaign_of([(helped, 11), (hurt, 10)], [("numero", "nº")], ["João"]))
    == ["nº"]
  expect recommended(campaign_of([(helped, 10), (hurt, 10)], [("numero", "nº")], ["João"]))
    == ["nao"]
}

test "a costly change doesn't count against a version that then goes as written" {
  versions: List<(Text, Audience)> = [(padded("João numero", 72), 1), (padded("numero", 100), 500)]
  expect recommended(campaign_of(versions, [("numero", "nº")], ["João"])) == ["nº"]
}

test "the advice can be to turn a change off" {
  campaign = campaign_of([(padded("não numero", 100), 10)], [("numero", "nº")])
  expect advise(campaign, [true, true]) == Advice { plan: [true, false], stakes: [10, 10] }
}

test "two short abbreviations are chosen over a longer one that would hide them" {
  approved: List<(Text, Text)> = [
    ("Posto Central", "P. Central"), ("Posto", "P."), ("Central", "C."),
  ]
  expect recommended(campaign_of([(padded("Posto Central", 168), 1)], approved)) == ["P.", "C."]
}

test "many costly abbreviations don't hide a saving" {
  words = List.filled_by(12, i => "palavra{i}")
  campaign =
    campaign_of([(padded("não {words.join(" ")}", 160), 1)], words.map(word => (word, "pº")))
  expect recommended(campaign) == ["nao"]
}

test "two abbreviations that only pay together are found among many costly ones" {
  approved: List<(Text, Text)> = [
    ("Bairro", "Bº"),
    ("Santa", "Stª"),
    ("Santo", "Stº"),
    ("Doutora", "Drª"),
    ("Professora", "Profª"),
    ("Engenheiro", "Engº"),
    ("Praça", "Pça."),
    ("Senhora", "Srª"),
    ("sem numero", "s/nº"),
    ("Unidade", "Unid."),
    ("Unidade de Pronto Atendimento", "UPA"),
    ("Nossa Senhora", "N. Sra."),
  ]
  others = "Bairro Santa Santo Doutora Professora Engenheiro Praça"
  long = padded("Unidade de Pronto Atendimento Nossa Senhora, sem numero", 192)
  expect recommended(campaign_of([(others, 10), (long, 1000)], approved)) == ["UPA", "N. Sra."]
}

const vocabulary: List<Text> = [
  "número",
  "Posto de Saúde",
  "Saúde",
  "João",
  "dez euros",
  "Jose\u{301}",
  "já",
  "💉",
]

const awkward: List<(Text, Text)> = [
  ("número", "nº"), ("Posto de Saúde", "P. de Saude"), ("Posto de", "P"), ("euros", "€€€"),
  ("dez", "10"),
]

// The lengths are just around the limits, where the choice matters.
fn near_a_limit(draws: [u8], length: u8) -> Text {
  words = draws.map(draw => pick_by(draw, vocabulary)).join(" ")
  padded(words, [68, 132, 158][length % 3] + Int(length) / 3 % 16)
}

test "the plan costs the least of all combinations" (drawn: [([u8; 4], u8, u8); 3], start: u16) {
  versions =
    drawn.map(((draws, length, audience)) => (near_a_limit(draws, length), Audience(audience)))
  campaign = campaign_of(versions, awkward, protected: ["João"])
  count = campaign.changes.size
  choices = List.filled_by(1 << count, bits => List.filled_by(count, i => ((bits >> i) & 1) == 1))
  plan = advise(campaign, choices[Int(start) % choices.size]).plan
  expect campaign.total(plan) == choices.map(choice => campaign.total(choice)).min()
}
