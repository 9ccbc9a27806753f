expect respell("Vacinação", Accent.all) == "Vacinacao"
expect respell("médio-básico", Accent.all) == "médio-basico"
expect respell("Jose\u{301}", []) == "José"
expect respell("José", Accent.all) is none
expect respell("vacinação", [:tilde]) is none
expect respell("💉", Accent.all) is none

test "each removal turns a costly character into a basic one" (accent: Accent) {
  expect accent.costly.char_count() == accent.plain.char_count()
  expect accent.costly.char_list().all(is_costly)
  expect not accent.plain.char_list().any(is_costly)
}
