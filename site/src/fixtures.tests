// What the tests share, apart from the steps that they take on the page.
import random { Rng }
import ./accents { Accent }
import ./campaign { Campaign }
import ./changes { Abbreviation, Policy }
import ./draft { Draft }
import ./field { Fields }
import ./neighborhood { Audience, Neighborhood }
import ./sample

pub fn pick<T: Copy + Owned>(edit dice: Rng, items: [T]) -> T { items[dice.below(items.size)] }

// Picks by a number that was generated for a test's parameter.
pub fn pick_by<T: Copy + Owned>(draw: u8, items: [T]) -> T { items[Int(draw) % items.size] }

pub fn without_spaces(text: Str) -> Text {
  text.char_list().filter(char => not char.is_space()).map(char => "{char}").join("")
}

// Returns `words`, padded to `length` characters with letters that no change applies to.
pub fn padded(words: Str, length: Int) -> Text {
  "{words} {"x".repeat(length - words.char_count() - 1)}"
}

// Makes a campaign from each version's whole text and its audience.
pub fn campaign_of(
  versions: [(Text, Audience)],
  abbreviations: [(Text, Text)] = [],
  protected: List<Text> = [],
) -> Campaign {
  places = List.filled_by(versions.size, id => {
    Neighborhood {
      id,
      name: "Bairro {id}",
      clinic: versions[id].0,
      address: "",
      audience: versions[id].1,
    }
  })

  approved = abbreviations.map(((long, short)) => Abbreviation { long, short })
  Campaign(`{clinic}`, Fields(), places, Policy {
    abbreviations: approved,
    accents: Accent.all,
    protected,
  })
}

pub fn campaign_for(draft: Draft) -> Campaign {
  Campaign(draft.message, draft.fields, draft.places, draft.policy)
}

// The new fields are blank for every neighborhood.
pub fn sample_with_optional(names: [Str]) -> Draft {
  var draft = sample.vaccination_day()
  for name in names {
    draft.fields.set_optional(draft.fields.add(name).source, true)
  }

  draft
}

// The campaign that the cases for fields begin with, at the sample's rules and price.
pub fn dated() -> Draft {
  var draft = sample.vaccination_day()
  draft.message = `Vacina em {neighborhood}: {Data}, das {Horário}. Leve documento com foto.`
  _ = draft.fields.add("Data")
  _ = draft.fields.add("Horário", usual: "8h às 17h")
  draft.places = [
    Neighborhood {
      id: 16,
      name: "Centro",
      clinic: "UBS Central",
      address: "",
      audience: 1000,
      values: Map.of_pairs([(0, "sábado, 16/01")]),
    },
    Neighborhood {
      id: 17,
      name: "Lapa",
      clinic: "UBS Lapa",
      address: "",
      audience: 2000,
      values: Map.of_pairs([(0, "domingo, 17/01"), (1, "9h às 13h")]),
    },
  ]
  draft
}

pub const dated_texts: List<Text> = [
  "Vacina em Centro: sábado, 16/01, das 8h às 17h. Leve documento com foto.",
  "Vacina em Lapa: domingo, 17/01, das 9h às 13h. Leve documento com foto.",
]
