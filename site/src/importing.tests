import unicode
import ./fixtures { dated, pick_by }
import ./lists { own_values, read_places, refusal_of }

test "a Brazilian spreadsheet is read, with its columns in any order" {
  text = "Público;Bairro;Endereço;Posto\r\n12.400; São João ;\"Rua 1,\r\nfundos\";UBS\r\n;;;\r\n"
  expect read_places(text, 7) == [
    Neighborhood {
      id: 7,
      name: "São João",
      clinic: "UBS",
      address: "Rua 1, fundos",
      audience: 12_400,
    },
  ]
}

test "a list with a mistake is refused, with the reason" {
  expect refusal_of("Centro,10\nLago,20") == "The first row needs a “neighborhood” heading."
  expect refusal_of("bairro,posto\nCentro,UBS") == "The first row needs a “phones” heading."
  expect refusal_of("bairro,phones\nCentro,1\n,2") == "Row 3 has no neighborhood."
  expect refusal_of("bairro,phones\nCentro") == "Row 2 needs a whole number of phones for Centro."
  expect refusal_of("bairro,phones\n\"Centro,1").starts_with("Line 2 can't be read.")
}

test "a clinic's phone number isn't taken for the audience" {
  expect refusal_of("Bairro;Telefones;Público\nSé;33334444;1200")
    == "“Telefones” and “Público” could both be the “phones” column. Rename one of them."
}

// Returns none if the list is refused.
fn imported(columns: [(Text, Text)]) -> List<Neighborhood>? {
  (headings, cells) = (columns.map(column => column.0), columns.map(column => column.1))
  read_places("{headings.join(";")}\n{cells.join(";")}", 0) catch _ { return none }
}

test "the order of the columns never changes what's imported" (extras: [u8; 2]) {
  known = name_headings + clinic_headings + address_headings + audience_headings + ["notes"]
  var columns: List<(Text, Text)> = [("bairro", "Sé"), ("phones", "10")]
  for at, draw in extras { columns.push((pick_by(draw, known), "{20 + at}")) }

  expect imported(columns) == imported(columns.reversed())
}

test "a heading fills the field that it matches, which keeps its name and settings" {
  var had = dated().fields
  had.set_protected(:own(1), true)
  imported =
    read_list(" Sala ;HORARIO;bairro;público;Obs\n 1 ;9h;Sé;10;\"A\nB\"\n2; ;Luz;20", 0, had)
  expect imported.fields.all[..5] == had.all
  expect own_values(imported)
    == ["Data=|Horário=9h|Sala=1|Obs=A B", "Data=|Horário=8h às 17h|Sala=2|Obs="]
  expect imported.summary.added == ["Sala", "Obs"]
    and imported.summary.absent == ["Data"]
    and imported.summary.left_out == []
}

test "a column whose heading can't be a name is left out, and is named if it had values" {
  long = "x".repeat(41)
  imported = read_list(
    "bairro;público;;Cost;cost;\{a};\"a\nb\";{long};\nSé;1;a;b; ;c;d\nLuz;2;;;;;;e;",
    0,
    Fields(),
  )
  expect imported.fields == Fields()
  expect imported.summary.left_out == [(3, ""), (4, "Cost"), (6, `{a}`), (7, "a b"), (8, long)]
}

test "two headings for one field refuse the list, whether or not the field is new" {
  expect read_list(
    "bairro;Data;data;público\nSé;;;1",
    0,
    each(Fields(), dated().fields),
  ) fails Refusal {
    reason: "“Data” and “data” could both be the “Data” column. Rename one of them.",
  }
}

test "more than 20 fields refuse the list, counting those that have no column" {
  headings = "bairro;público;cost;{List.filled_by(18, i => "C{i}").join(";")}"
  expect read_list("{headings};data\nSé;1", 0, dated().fields).fields.own().size == 20
  expect read_list("{headings};Sala\nSé;1", 0, dated().fields) fails Refusal {
    reason: "With “Sala”, you'd have more than 20 fields. Remove a column, or a field.",
  }
}

test "an audience is a whole number" {
  expect read_audience("1,200,000") == 1_200_000
  expect read_audience(
    each("", "12.4", "1.200,000", "-3", ".400", "1234.000", "100000001", "9".repeat(30))
  ) is none
}

test "a row of totals is refused, wherever it is and however it's written" (capitals: u16) {
  letters = each("total", "subtotal", "total geral", "total\u{a0} geral").char_list()
  name = List
      .filled_by(letters.size, i => {
        if ((capitals >> i) & 1) == 1 { unicode.upper("{letters[i]}") } else { "{letters[i]}" }
      })
      .join("")
    + each("", ":", " :")

  at = each(0..=2)
  var lines: List<Text> = ["Centro;UBS A;1.000", "Lapa;UBS B;2.000"]
  lines.insert(at, " {name} ;;3.000")
  expect refusal_of("bairro;posto;público\n{lines.join("\n")}")
    == "Row {at + 2} is “{name}”, which would bill the same phones twice. Remove it."
}

test "a neighborhood or a clinic that only has Total in its name is taken" {
  name = each("Vila Total", "Total Ville", "Totalina", "Geral")
  expect read_places("bairro;posto;público\n{name};Total;10", 0).map(place => place.name) == [name]
}
