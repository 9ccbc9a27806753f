expect respell("Vacinação", Accent.all) == "Vacinacao"
expect respell("médio-básico", Accent.all) == "médio-basico"
expect respell("Jose\u{301}", []) == "José"
expect respell("José", Accent.all) is none
expect respell("vacinação", [:tilde]) is none
expect respell("💉", Accent.all) is none

test "each removal turns a costly character into a basic one" (accent: Accent) {
  expect accent.costly.char_count() == accent.plain.char_count()
  expect accent.costly.char_list().all(is_costly)
  expect not accent.plain.char_list().any(is_costly)
}

// The claims take the table as what's approved, so this checks the table against Unicode.
test "a removal leaves the letter that the accent was on" {
  accent = each(Accent.tilde, :acute, :circumflex, :cedilla, :grave)
  for at, char in accent.costly.char_list() {
    expect accent.plain.char_list()[at] == unicode.nfd("{char}").char_list()[0]
  }
}

expect respell("1º2ª", [:ordinal]) == "1o2a"
expect respell("“a”‘b’–c—d\u{a0}", [:punctuation]) == "\"a\"'b'-c-d "
