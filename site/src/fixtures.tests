import ./accents { Accent }
import ./campaign { Campaign }
import ./changes { Abbreviation, Policy }
import ./draft { Draft }
import ./field { Fields }
import ./neighborhood { Audience, Neighborhood }
import ./sample

// Returns `words`, padded to `length` characters with letters that no change applies to.
pub fn padded(words: Str, length: Int) -> Text {
  "{words} {"x".repeat(length - words.char_count() - 1)}"
}

// Makes a campaign from each version's whole text and its audience.
pub fn campaign_of(
  versions: [(Text, Audience)],
  abbreviations: [(Text, Text)] = [],
  protected: List<Text> = [],
) -> Campaign {
  places = List.filled_by(versions.size, id => {
    Neighborhood {
      id,
      name: "Bairro {id}",
      clinic: versions[id].0,
      address: "",
      audience: versions[id].1,
    }
  })

  approved = abbreviations.map(((long, short)) => Abbreviation { long, short })
  Campaign(`{clinic}`, Fields(), places, Policy {
    abbreviations: approved,
    accents: Accent.all,
    protected,
  })
}

// The campaign that the cases for fields begin with, at the sample's rules and price.
pub fn dated() -> Draft {
  var draft = sample.vaccination_day()
  draft.message = `Vacina em {neighborhood}: {Data}, das {Horário}. Leve documento com foto.`
  _ = draft.fields.add("Data")
  _ = draft.fields.add("Horário", usual: "8h às 17h")
  draft.places = [
    Neighborhood {
      id: 16,
      name: "Centro",
      clinic: "UBS Central",
      address: "",
      audience: 1000,
      values: Map.of_pairs([(0, "sábado, 16/01")]),
    },
    Neighborhood {
      id: 17,
      name: "Lapa",
      clinic: "UBS Lapa",
      address: "",
      audience: 2000,
      values: Map.of_pairs([(0, "domingo, 17/01"), (1, "9h às 13h")]),
    },
  ]
  draft
}

pub const dated_texts: List<Text> = [
  "Vacina em Centro: sábado, 16/01, das 8h às 17h. Leve documento com foto.",
  "Vacina em Lapa: domingo, 17/01, das 9h às 13h. Leve documento com foto.",
]
