// Respells a word in the basic alphabet. Accents that are free, as in é and à, are left alone.
import json { Json }
import unicode
import ./alphabet { is_costly }

// Each character of `costly` becomes the one at the same place in `plain`.
pub table Accent | label: Str                                 | costly: Str    | plain: Str {
  tilde          | "Tilde"                                    | "ãõÃÕ"         | "aoAO"
  acute          | "Acute"                                    | "áíóúÁÍÓÚ"     | "aiouAIOU"
  circumflex     | "Circumflex"                               | "âêôÂÊÔ"       | "aeoAEO"
  cedilla        | "Cedilla"                                  | "ç"            | "c"
  grave          | "Capital grave"                            | "À"            | "A"
  ordinal        | "Ordinals"                                 | "ºª"           | "oa"
  punctuation    | "Curly quotes, dashes and no-break spaces" | "“”‘’–—\u{a0}" | "\"\"''-- "
}

pub Accent is Json

// Returns none if there's nothing to remove, or if a costly character would be left anyway.
pub fn respell(word: Str, approved: [Accent]) -> Text? {
  spec composed = unicode.nfc(word).char_list()
  claim (result is not none)
    == (word.char_list().any(is_costly) and every char in composed {
      not is_costly(char) or any accent in approved { accent.costly.char_list().has(char) }
    })

  // Only costly characters are replaced, and each just as an approved removal says.
  claim if result is some(text) { is_respelling(composed, text.char_list(), approved) }

  if not word.char_list().any(is_costly) { return none }
  var respelled = ""
  composed_chars = unicode.nfc(word).char_list()
  for at, char in composed_chars {
    invariant is_respelling(composed_chars[..at], respelled.chars.remaining(), approved)

    respelled.push_char(if is_costly(char) { try plain_form(char, approved) } else { char })
  }

  respelled
}

spec fn is_respelling(before: [Char], after: [Char], approved: [Accent]) -> Bool {
  after.size == before.size and every i in 0..before.size {
    if is_costly(before[i]) {
      is_approved(before[i], after[i], approved)
    } else {
      after[i] == before[i]
    }
  }
}

spec fn is_approved(from: Char, to: Char, approved: [Accent]) -> Bool {
  any accent in approved {
    any at, costly in accent.costly.char_list() {
      costly == from and accent.plain.char_list().get(at) == to
    }
  }
}

fn plain_form(char: Char, approved: [Accent]) -> Char? {
  claim (result is not none) == any accent in approved { accent.costly.char_list().has(char) }
  claim if result is some(plain) { is_approved(char, plain, approved) }

  for accent in approved {
    if accent.costly.char_list().find(char) is some(at) { return accent.plain.char_list()[at] }
  }

  none
}
