// Respells a word in the basic alphabet. Accents that are free, as in é and à, are left alone.
import json { Json }
import unicode
import ./alphabet { is_costly }

// Each character of `costly` becomes the one at the same place in `plain`.
pub table Accent | label: Str                                 | costly: Str    | plain: Str {
  tilde          | "Tilde"                                    | "ãõÃÕ"         | "aoAO"
  acute          | "Acute"                                    | "áíóúÁÍÓÚ"     | "aiouAIOU"
  circumflex     | "Circumflex"                               | "âêôÂÊÔ"       | "aeoAEO"
  cedilla        | "Cedilla"                                  | "ç"            | "c"
  grave          | "Capital grave"                            | "À"            | "A"
  ordinal        | "Ordinals"                                 | "ºª"           | "oa"
  punctuation    | "Curly quotes, dashes and no-break spaces" | "“”‘’–—\u{a0}" | "\"\"''-- "
}

pub Accent is Json

// Returns none if there's nothing to remove, or if a costly character would be left anyway.
pub fn respell(word: Str, approved: [Accent]) -> Text? {
  if not word.char_list().any(is_costly) { return none }
  var respelled = ""
  for char in unicode.nfc(word).chars {
    respelled.push_char(if is_costly(char) { try plain_form(char, approved) } else { char })
  }

  respelled
}

fn plain_form(char: Char, approved: [Accent]) -> Char? {
  for accent in approved {
    if accent.costly.char_list().find(char) is some(at) { return accent.plain.char_list()[at] }
  }

  none
}
