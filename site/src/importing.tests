import ./fixtures { dated }
import ./lists { awkward_cells, own_values, read_places, refusal_of }

test "a Brazilian spreadsheet is read, with its columns in any order" {
  text = "Público;Bairro;Endereço;Posto\r\n12.400; São João ;\"Rua 1,\r\nfundos\";UBS\r\n;;;\r\n"
  expect read_places(text, 7) == [
    Neighborhood {
      id: 7,
      name: "São João",
      clinic: "UBS",
      address: "Rua 1, fundos",
      audience: 12_400,
    },
  ]
}

test "an audience is a whole number" {
  expect read_audience("1,200,000") == 1_200_000
  expect read_audience(
    each("", "12.4", "1.200,000", "-3", ".400", "1234.000", "100000001", "9".repeat(30))
  ) is none
}

test "a list with a mistake is refused, with the reason" {
  expect refusal_of("Centro,10\nLago,20") == "The first row needs a “neighborhood” heading."
  expect refusal_of("bairro,posto\nCentro,UBS") == "The first row needs a “phones” heading."
  expect refusal_of("bairro,phones\nCentro,1\n,2") == "Row 3 has no neighborhood."
  expect refusal_of("bairro,phones\nCentro") == "Row 2 needs a whole number of phones for Centro."
  expect refusal_of("bairro,phones\n\"Centro,1").starts_with("Line 2 can't be read.")
}

test "a refusal gives the row's number in the spreadsheet, which counts blank rows" {
  expect refusal_of("bairro;phones\n\nSé;1\n;\nLuz;x")
    == "Row 5 needs a whole number of phones for Luz."
  expect refusal_of("\nbairro;posto;phones\nSé;\"A\nB\";1\n;UBS;2") == "Row 4 has no neighborhood."
}

test "a house number after a bare comma isn't taken for the audience" {
  expect refusal_of("bairro,address,phones\nCentro,Rua Sete,18,5000")
    .starts_with("Row 2 has more cells")
}

// A spreadsheet doesn't escape a quotation mark in the cells that it copies.
test "ditto marks in pasted cells don't swallow a neighborhood" {
  pasted = "bairro\tposto\tpúblico\nPari\tUBS\t5\nSé\t\"\t100\nLuz\t\"\t200"
  expect refusal_of(pasted) == "Row 3 has a quotation mark that runs its cells together."
}

test "ditto marks refuse the list, whatever the separator and whichever column they're in" {
  text = each(
    "Bairro;Referência;Público\nCentro;escola;1000\nLapa;\";2000\nSé;\";3000\nLuz;praça;4000",
    "Bairro;Público;Referência\nCentro;1000;escola\nLapa;2000;\"\nSé;3000;\"\nLuz;4000;praça",
  )
  expect refusal_of(text.replace(";", each(";", ",", "|", "\t")))
    == "Row 3 has a quotation mark that runs its cells together."
}

test "a ditto mark is named even where it hides which separator the list has" {
  expect refusal_of(
    "bairro;perto;público\nLapa;\";20\nSé;Rua 1, 2;30\nLuz;Rua 3, 4;40\nPari;Rua 5, 6;50"
  ) == "Row 2 has a quotation mark that runs its cells together."
}

test "pasted cells give every neighborhood its own audience, or else are refused" (
  picks: [(u8, u8); 3],
) {
  lines = List.filled_by(picks.size, i => {
    (clinic, address) = (awkward_cells[picks[i].0 % 9], awkward_cells[picks[i].1 % 9])
    "Bairro {i}\t{clinic}\t{address}\t{100 + i}\t2027"
  })

  places = read_places("bairro\tposto\tendereço\tpúblico\tano\n{lines.join("\n")}", 0) catch _ {
    expect lines.any(line => line.contains("\t\""))
    return
  }

  expect places.map(place => "{place.name}: {place.audience}")
    == ["Bairro 0: 100", "Bairro 1: 101", "Bairro 2: 102"]
}

test "a clinic's phone number isn't taken for the audience" {
  expect refusal_of("Bairro;Telefones;Público\nSé;33334444;1200")
    == "“Telefones” and “Público” could both be the “phones” column. Rename one of them."
}

// Returns none if the list is refused.
fn imported(columns: [(Text, Text)]) -> List<Neighborhood>? {
  (headings, cells) = (columns.map(column => column.0), columns.map(column => column.1))
  read_places("{headings.join(";")}\n{cells.join(";")}", 0) catch _ { return none }
}

test "the order of the columns never changes what's imported" (extras: [u8; 2]) {
  known = name_headings + clinic_headings + address_headings + audience_headings + ["notes"]
  var columns: List<(Text, Text)> = [("bairro", "Sé"), ("phones", "10")]
  for at, pick in extras { columns.push((known[Int(pick) % known.size], "{20 + at}")) }

  expect imported(columns) == imported(columns.reversed())
}

const obs_headings = "bairro,posto,endereço,público,obs"

test "a house number after a bare comma isn't taken for the audience, even in a short row" {
  expect refusal_of("{obs_headings}\nCentro,UBS A,Avenida Brasil, 120,48200\nLapa,UBS B,Rua 2,2000")
    == "Row 2 has a comma and then a space. Put quotes round the cell that has the comma."
}

test "an address may have a comma if it's in quotes, or if commas don't separate the cells" {
  centro = read_places(
    each(
      "{obs_headings}\nCentro,UBS A,\"Avenida Brasil, 120\",48200\nLapa,UBS B,Rua 2,2000",
      "bairro;endereço;público\nCentro;Avenida Brasil, 120;48200",
    ),
    0,
  )[0]
  expect centro.address == "Avenida Brasil, 120" and centro.audience == 48_200
}

test "a list may have a space after every comma, if its headings do" {
  expect read_places("bairro, posto, público\nCentro, UBS A, 100", 0)
    == [Neighborhood { id: 0, name: "Centro", clinic: "UBS A", address: "", audience: 100 }]
}

const written_cells: List<Text> = [
  "UBS",
  "Rua 1, 20",
  "Rua 1,\u{a0}20",
  "Sé, 2, 3",
  " 7",
  `Sala 5", 9`,
  "Fim, ",
]

// Each row has a name, a clinic and an address, with or without quotes, and may leave off its
// notes.
test "a comma-separated list is read as it was meant, or refused at its first bare comma" (
  picks: [[(u8, Bool); 3]; 2],
  has_notes: Bool,
) {
  var text = "bairro,posto,endereço,público,\"obs, se houver\",ano,mês\r\n\r\n"
  var meant = List<Neighborhood>(), bare_rows = List<Int>()
  for id, row in picks {
    cells = row.map(pick => written_cells[Int(pick.0) % written_cells.size])
    for at, each in cells {
      is_quoted = row[at].1
      text.add(if is_quoted { "\"{each.replace("\"", "\"\"")}\"," } else { "{each}," })
      has_comma_and_space = each.has(',') or (at > 0 and each.starts_with(" "))
      if has_comma_and_space and not is_quoted { bare_rows.push(id + 3) }
    }

    text.add(if has_notes { "100,\"A,\nB, C\"\r\n" } else { "100\r\n" })
    (name, clinic, address) = (cells[0].trim(), cells[1].trim(), cells[2].trim())
    values = if has_notes { Map.of_pairs([(0, Text("A, B, C"))]) } else { Map<Int, Text>() }
    meant.push(Neighborhood { id, name, clinic, address, audience: 100, values })
  }

  if bare_rows.first() is some(number) {
    expect refusal_of(text).starts_with("Row {number} has")
      and refusal_of(text).contains("Put quotes")
  } else {
    expect read_places(text, 0) == meant
  }
}

test "a row of totals is refused, wherever it is and however it's written" (capitals: u16) {
  letters = each("total", "subtotal", "total geral", "total\u{a0} geral").char_list()
  name = List
      .filled_by(letters.size, i => {
        if ((capitals >> i) & 1) == 1 { unicode.upper("{letters[i]}") } else { "{letters[i]}" }
      })
      .join("")
    + each("", ":", " :")

  at = each(0..=2)
  var lines: List<Text> = ["Centro;UBS A;1.000", "Lapa;UBS B;2.000"]
  lines.insert(at, " {name} ;;3.000")
  expect refusal_of("bairro;posto;público\n{lines.join("\n")}")
    == "Row {at + 2} is “{name}”, which would bill the same phones twice. Remove it."
}

test "a neighborhood or a clinic that only has Total in its name is taken" {
  name = each("Vila Total", "Total Ville", "Totalina", "Geral")
  expect read_places("bairro;posto;público\n{name};Total;10", 0).map(place => place.name) == [name]
}

test "a heading fills the field that it matches, which keeps its name and settings" {
  var had = dated().fields
  had.set_protected(:own(1), true)
  imported =
    read_list(" Sala ;HORARIO;bairro;público;Obs\n 1 ;9h;Sé;10;\"A\nB\"\n2; ;Luz;20", 0, had)
  expect imported.fields.all[..5] == had.all
  expect own_values(imported)
    == ["Data=|Horário=9h|Sala=1|Obs=A B", "Data=|Horário=8h às 17h|Sala=2|Obs="]
  expect imported.added == ["Sala", "Obs"]
    and imported.absent == ["Data"]
    and imported.left_out == []
}

test "a column whose heading can't be a name is left out, and is named if it had values" {
  long = "x".repeat(41)
  imported = read_list(
    "bairro;público;;Cost;cost;\{a};\"a\nb\";{long};\nSé;1;a;b; ;c;d\nLuz;2;;;;;;e;",
    0,
    Fields(),
  )
  expect imported.fields == Fields()
  expect imported.left_out == [(3, ""), (4, "Cost"), (6, `{a}`), (7, "a b"), (8, long)]
}

test "two headings for one field refuse the list, whether or not the field is new" {
  expect read_list(
    "bairro;Data;data;público\nSé;;;1",
    0,
    each(Fields(), dated().fields),
  ) fails Refusal {
    reason: "“Data” and “data” could both be the “Data” column. Rename one of them.",
  }
}

test "more than 20 fields refuse the list, counting those that have no column" {
  headings = "bairro;público;cost;{List.filled_by(18, i => "C{i}").join(";")}"
  expect read_list("{headings};data\nSé;1", 0, dated().fields).fields.own().size == 20
  expect read_list("{headings};Sala\nSé;1", 0, dated().fields) fails Refusal {
    reason: "With “Sala”, you'd have more than 20 fields. Remove a column, or a field.",
  }
}

const ditto_marks: List<Text> = [`"`, `" `, ` "`, "\"\u{a0}"]

// Each of these is a cell as it's written, and what it means. A # stands for the separator.
const sound_cells: List<(Text, Text)> = [
  ("escola", "escola"),
  ("", ""),
  (`""`, ""),
  (`""""`, `"`),
  (`Sala 5"`, `Sala 5"`),
  (`"a#"`, "a#"),
  (`" a#""#b"`, `a#"#b`),
  ("\"a\n\"\"\nb\"", `a " b`),
]

test "a list gives each neighborhood its own cells, or is refused at its first ditto mark" (
  picks: [[u8; 2]; 3],
  has_last_break: Bool,
) {
  (separator, ending) = (each(";", ",", "|", "\t"), each("\n", "\r\n", "\r"))
  var text = "\u{feff}perto#bairro#público#obs{ending}", meant = List<Text>(), dittos = List<Int>()
  for i, row in picks {
    cells = row.map(pick => if pick % 8 == 7 {
      dittos.push(i + 3)
      (ditto_marks[Int(pick / 8) % ditto_marks.size], Text(""))
    } else {
      // Pasted cells can't have a tab.
      sound_cells[Int(pick / 8) % if separator == "\t" { 5 } else { sound_cells.size }]
    })

    text.add("{ending}{cells[0].0}#Bairro {i}#{100 + i}#{cells[1].0}")
    meant.push("perto={cells[0].1}|obs={cells[1].1}".replace("#", separator))
  }

  list = text.replace("#", separator) + if has_last_break { ending } else { "" }
  if dittos.first() is some(number) {
    expect refusal_of(list) == "Row {number} has a quotation mark that runs its cells together."
    return
  }

  imported = read_list(list, 0, Fields())
  expect imported.places.map(place => "{place.name}: {place.audience}")
    == ["Bairro 0: 100", "Bairro 1: 101", "Bairro 2: 102"]
  expect own_values(imported) == meant
}
