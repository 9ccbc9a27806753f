import ./accents { Accent }
import ./campaign { Campaign }
import ./changes { Abbreviation, Policy }
import ./field { Fields }
import ./neighborhood { Audience, Neighborhood }

// Returns `words`, padded to `length` characters with letters that no change applies to.
pub fn padded(words: Str, length: Int) -> Text {
  "{words} {"x".repeat(length - words.char_count() - 1)}"
}

// Makes a campaign from each version's whole text and its audience.
pub fn campaign_of(
  versions: [(Text, Audience)],
  abbreviations: [(Text, Text)] = [],
  protected: List<Text> = [],
) -> Campaign {
  places = List.filled_by(versions.size, id => {
    Neighborhood {
      id,
      name: "Bairro {id}",
      clinic: versions[id].0,
      address: "",
      audience: versions[id].1,
    }
  })

  approved = abbreviations.map(((long, short)) => Abbreviation { long, short })
  Campaign(`{clinic}`, Fields(), places, Policy {
    abbreviations: approved,
    accents: Accent.all,
    protected,
  })
}
