// The column headings that import knows and that the export writes. No field can be named like one.
import text_search
import unicode

pub const name_headings: List<Text> = ["neighborhood", "bairro"]
pub const clinic_headings: List<Text> = ["clinic", "clinica", "posto", "unidade", "ubs"]
pub const address_headings: List<Text> = ["address", "endereco"]

pub const audience_headings: List<Text> = [
  "phones", "audience", "telefones", "celulares", "publico",
]

pub const known_headings: List<Text> =
  name_headings + clinic_headings + address_headings + audience_headings

pub const message_headings: List<Text> = [
  "neighborhood", "clinic", "address", "phones", "message", "encoding", "segments", "cost",
]

// Headings and the names of fields are compared by this, which ignores case and accents.
pub fn key_of(heading: Str) -> Text { text_search.fold(unicode.trim(heading)) }
