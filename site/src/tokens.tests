fn texts(text: Str) -> List<Text> { tokenize(text).map(each => each.text) }

fn is_in(phrase: Str, text: Str) -> Bool {
  tokens = tokenize(text)
  for at in 0..tokens.size {
    if Phrase(phrase).is_at(tokens, at) { return true }
  }

  false
}

expect texts("Vá  à UBS, já!!") == ["Vá", "  ", "à", " ", "UBS", ",", " ", "já", "!", "!"]
expect texts("❤\u{fe0f}Sa\u{303}o") == ["❤\u{fe0f}", "Sa\u{303}o"]

test "the tokens join to make the text again" (text: Text) { expect texts(text).join("") == text }

test "a phrase is found however it's capitalized, spaced or encoded" {
  expect is_in(" São João ", "em SÃO\n joão.")
  expect is_in("São João", "Sa\u{303}o\u{a0}Joa\u{303}o")
  expect is_in("Olho d'Água", "Olho d’Água")
}

test "a phrase isn't found inside a word, or with other accents" {
  expect not is_in("rua", "peruano")
  expect not is_in("país", "os pais")
}

// A link is locked from one space token to the next, so those have to be just the whitespace.
test "every kind of space ends a word, and nothing else is taken for one" {
  for code in 0..0x3100 {
    char = Char.of(u32(code)) else continue
    expect tokenize("a{char}b").any(token => token.kind == :space)
      == unicode.trim("{char}").is_empty()
  }
}
