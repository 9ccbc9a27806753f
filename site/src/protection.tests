import unicode
import ./fixtures { without_spaces }
import ./tokens { tokenize }

// Returns the text with a "_" in place of each token that doesn't have the lock.
fn only(lock: Lock, text: Str, protected: [Str] = []) -> Text {
  found = tokenize(text)
  locks = find_locks(found, protected.map(words => Phrase(words)))
  List.filled_by(found.size, i => if locks[i] == lock { found[i].text } else { "_" }).join("")
}

test "a link is locked whole" {
  link = each(
    "https://saude.example/vacinação?dia=sábado#rua",
    "saúde.example",
    "(www.saude.example/avenida).",
    "Acesse:saude.example/é",
    "vacinação@saude.example",
    "192.0.2.1/ação",
    "app://saúde",
    "A.BR/AÇÃO",
  )
  expect only(:link, link) == link
  expect only(:link, "veja {link}\njá") == "__{link}__"
}

test "a link is locked whole, whatever is stuck to it" (before: Text, after: Text) {
  link = each("https://ação", "saúde.example", "192.0.2.1")
  run = "{without_spaces(before)}{link}/{without_spaces(after)}"

  // A stray accent or an invisible character at the start belongs to the space that it follows.
  strays = run.char_list().find_where(
    char => unicode.mark_category(char) is none and not unicode.is_default_ignorable(char)
  ) else 0
  expect only(:link, "veja\u{a0}{run} já") == "__{run[run.first_chars(strays).size..]}__"
}

test "a link that a phone can open is locked whole, whatever it points to" (target: Text) {
  scheme = each("http://", "whatsapp://", "mailto:", "tel:", "sms:", "smsto:", "geo:")
  link = "{each(scheme, unicode.upper(scheme))}{each("1", "+", "?", "ã")}{without_spaces(target)}"
  expect only(:link, "veja ({link}) já") == "__({link})__"
}

test "ordinary punctuation doesn't make a link" {
  text = each(
    "Av. Brasil",
    "n.º 12",
    "R$ 1.200,50",
    "8h/17h",
    "Já...vem",
    "fim.",
    ".",
    "",
    "Tel: 156",
    "Local:Sé",
    "8:30",
  )
  expect only(:link, text).replace("_", "") == ""
}

test "every occurrence of a protected phrase is locked, even where two overlap" {
  expect only(:protected, "São João e São José e são joão", ["São João"])
    == "São João_________são joão"
  expect only(:protected, "Rua São João Batista", ["São João", "João Batista"])
    == "__São João Batista"
  expect only(:protected, "São João", ["", " "]) == "___"
}
