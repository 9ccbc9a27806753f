fn with_names(names: [Text]) -> Fields {
  var fields = Fields()
  for name in names { _ = fields.add(name) }
  fields
}

// Returns why the name can't be added beside Data and Horário.
fn refusal(name: Str) -> Text {
  var fields = with_names(["Data", "Horário"])
  _ = fields.add(name) catch e {
    expect fields == with_names(["Data", "Horário"])
    return e.reason
  }

  ""
}

test "a name is trimmed, and has 1 to 40 characters on one line, with no braces" {
  expect with_names([" Dia da vacina\u{a0}\n", "ã".repeat(40), "1"]).own().map(field => field.name)
    == ["Dia da vacina", "ã".repeat(40), "1"]
  expect refusal(each("", " \u{a0}", "\u{200b}", "\u{301}")) == "Give the field a name."
  expect refusal("a".repeat(41)) == "A name can have up to 40 characters."
  expect refusal(each("a\nb", "a\rb", "a\u{2028}b")) == "A name has to be on one line."
  expect refusal(each(`a{b`, `a}`, `{a}`)) == "A name can't have braces."
}

test "a name isn't another field's or a heading, ignoring case and accents" {
  expect refusal(each("horario", " HORÁRIO", "Hora\u{301}rio"))
    == "There's already a field called “Horário”."
  known = each("endereço", "Clinic", "NEIGHBORHOOD", "Bairro", "UBS", "Público", "phones")
  expect refusal(known) == "“{known}” is a heading that import already knows."
  exported = each("Cost", "méssage", "encoding", "SEGMENTS")
  expect refusal(exported) == "“{exported}” is one of the export's headings."
}

test "there can be 20 fields of the writer's own, and no more" {
  var fields = with_names(List.filled_by(20, i => "Campo {i}"))
  expect fields.add("Mais um") fails Refusal {
    reason: "You can have up to 20 fields. Remove one first.",
  }

  expect fields.own().size == 20
}

test "saved fields that clash can't be read" {
  sound = json.encode(with_names(["Data", "Hora"]))
  expect json.try_decode<Fields>(sound) == with_names(["Data", "Hora"])
  (good, bad) = each(
    ("Hora", "Data"),
    ("Hora", `H{ra`),
    (`"next_id":2`, `"next_id":1`),
    (`"name":"clinic"`, `"name":"x"`),
  )
  expect json.try_decode<Fields>(sound.replace(good, bad)) is none
}
