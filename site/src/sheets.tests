import ./campaign { Campaign }
import ./sample

fn refusal(text: Str) -> Text {
  _ = read_places(text, 0) catch e { return e.reason }
  ""
}

test "a Brazilian spreadsheet is read, with its columns in any order" {
  text = "Público;Bairro;Endereço;Posto\r\n12.400; São João ;\"Rua 1,\r\nfundos\";UBS\r\n;;;\r\n"
  expect read_places(text, 7) == [
    Neighborhood {
      id: 7,
      name: "São João",
      clinic: "UBS",
      address: "Rua 1, fundos",
      audience: 12_400,
    },
  ]
}

test "an audience is a whole number" {
  expect read_audience("1,200,000") == 1_200_000
  expect read_audience(
    each("", "12.4", "1.200,000", "-3", ".400", "1234.000", "100000001", "9".repeat(30))
  ) is none
}

test "a list with a mistake is refused, with the reason" {
  expect refusal("Centro,10\nLago,20") == "The first row needs a “neighborhood” heading."
  expect refusal("bairro,posto\nCentro,UBS") == "The first row needs a “phones” heading."
  expect refusal("bairro,phones\nCentro,1\n,2") == "Row 3 has no neighborhood."
  expect refusal("bairro,phones\nCentro") == "Row 2 needs a whole number of phones for Centro."
  expect refusal("bairro,phones\n\"Centro,1").starts_with("Line 2 can't be read.")
}

test "a refusal gives the row's number in the spreadsheet, which counts blank rows" {
  expect refusal("bairro;phones\n\nSé;1\n;\nLuz;x")
    == "Row 5 needs a whole number of phones for Luz."
  expect refusal("\nbairro;posto;phones\nSé;\"A\nB\";1\n;UBS;2") == "Row 4 has no neighborhood."
}

test "a house number after a bare comma isn't taken for the audience" {
  expect refusal("bairro,address,phones\nCentro,Rua Sete,18,5000")
    .starts_with("Row 2 has more cells")
}

test "an export can be imported again" {
  draft = sample.vaccination_day()
  mailings = Campaign(draft.message, draft.fields, draft.places, draft.policy).mailings
  expect read_places(write_messages(mailings, draft.fields, [], draft.price), 0) == draft.places
}

// A spreadsheet doesn't escape a quotation mark in the cells that it copies.
test "ditto marks in pasted cells don't swallow a neighborhood" {
  pasted = "bairro\tposto\tpúblico\nPari\tUBS\t5\nSé\t\"\t100\nLuz\t\"\t200"
  expect refusal(pasted) == "Row 3 has a quotation mark that runs its cells together."
}

const awkward_cells = ["UBS", "", "Rua 1, 20", "A; B", `Sala 5"`, `"`, `"Seu Zé`, `"Lima"`, `"A" B`]

test "pasted cells give every neighborhood its own audience, or else are refused" (
  picks: [(u8, u8); 3],
) {
  lines = List.filled_by(picks.size, i => {
    (clinic, address) = (awkward_cells[picks[i].0 % 9], awkward_cells[picks[i].1 % 9])
    "Bairro {i}\t{clinic}\t{address}\t{100 + i}\t2027"
  })

  places = read_places("bairro\tposto\tendereço\tpúblico\tano\n{lines.join("\n")}", 0) catch _ {
    expect lines.any(line => line.contains("\t\""))
    return
  }

  expect places.map(place => "{place.name}: {place.audience}")
    == ["Bairro 0: 100", "Bairro 1: 101", "Bairro 2: 102"]
}

test "a clinic's phone number isn't taken for the audience" {
  expect refusal("Bairro;Telefones;Público\nSé;33334444;1200")
    == "“Telefones” and “Público” could both be the “phones” column. Rename one of them."
}

// Returns none if the list is refused.
fn imported(columns: [(Text, Text)]) -> List<Neighborhood>? {
  (headings, cells) = (columns.map(column => column.0), columns.map(column => column.1))
  read_places("{headings.join(";")}\n{cells.join(";")}", 0) catch _ { return none }
}

test "the order of the columns never changes what's imported" (extras: [u8; 2]) {
  known = name_headings + clinic_headings + address_headings + audience_headings + ["notes"]
  var columns: List<(Text, Text)> = [("bairro", "Sé"), ("phones", "10")]
  for at, pick in extras { columns.push((known[Int(pick) % known.size], "{20 + at}")) }

  expect imported(columns) == imported(columns.reversed())
}

const obs_headings = "bairro,posto,endereço,público,obs"

test "a house number after a bare comma isn't taken for the audience, even in a short row" {
  expect refusal("{obs_headings}\nCentro,UBS A,Avenida Brasil, 120,48200\nLapa,UBS B,Rua 2,2000")
    == "Row 2 has a comma and then a space. Put quotes round the cell that has the comma."
}

test "an address may have a comma if it's in quotes, or if commas don't separate the cells" {
  centro = read_places(
    each(
      "{obs_headings}\nCentro,UBS A,\"Avenida Brasil, 120\",48200\nLapa,UBS B,Rua 2,2000",
      "bairro;endereço;público\nCentro;Avenida Brasil, 120;48200",
    ),
    0,
  )[0]
  expect centro.address == "Avenida Brasil, 120" and centro.audience == 48_200
}

test "a list may have a space after every comma, if its headings do" {
  expect read_places("bairro, posto, público\nCentro, UBS A, 100", 0)
    == [Neighborhood { id: 0, name: "Centro", clinic: "UBS A", address: "", audience: 100 }]
}

const written_cells: List<Text> = [
  "UBS",
  "Rua 1, 20",
  "Rua 1,\u{a0}20",
  "Sé, 2, 3",
  " 7",
  `Sala 5", 9`,
  "Fim, ",
]

// Each row has a name, a clinic and an address, with or without quotes, and may leave off its
// notes.
test "a comma-separated list is read as it was meant, or refused at its first bare comma" (
  picks: [[(u8, Bool); 3]; 2],
  has_notes: Bool,
) {
  var text = "bairro,posto,endereço,público,\"obs, se houver\",ano,mês\r\n\r\n"
  var meant = List<Neighborhood>(), bare_rows = List<Int>()
  for id, row in picks {
    cells = row.map(pick => written_cells[Int(pick.0) % written_cells.size])
    for at, each in cells {
      is_quoted = row[at].1
      text.add(if is_quoted { "\"{each.replace("\"", "\"\"")}\"," } else { "{each}," })
      has_comma_and_space = each.has(',') or (at > 0 and each.starts_with(" "))
      if has_comma_and_space and not is_quoted { bare_rows.push(id + 3) }
    }

    text.add(if has_notes { "100,\"A,\nB, C\"\r\n" } else { "100\r\n" })
    (name, clinic, address) = (cells[0].trim(), cells[1].trim(), cells[2].trim())
    meant.push(Neighborhood { id, name, clinic, address, audience: 100 })
  }

  if bare_rows.first() is some(number) {
    expect refusal(text).starts_with("Row {number} has") and refusal(text).contains("Put quotes")
  } else {
    expect read_places(text, 0) == meant
  }
}

test "a row of totals is refused, wherever it is and however it's written" (capitals: u16) {
  letters = each("total", "subtotal", "total geral", "total\u{a0} geral").char_list()
  name = List
      .filled_by(letters.size, i => {
        if ((capitals >> i) & 1) == 1 { unicode.upper("{letters[i]}") } else { "{letters[i]}" }
      })
      .join("")
    + each("", ":", " :")

  at = each(0..=2)
  var lines: List<Text> = ["Centro;UBS A;1.000", "Lapa;UBS B;2.000"]
  lines.insert(at, " {name} ;;3.000")
  expect refusal("bairro;posto;público\n{lines.join("\n")}")
    == "Row {at + 2} is “{name}”, which would bill the same phones twice. Remove it."
}

test "a neighborhood or a clinic that only has Total in its name is taken" {
  name = each("Vila Total", "Total Ville", "Totalina", "Geral")
  expect read_places("bairro;posto;público\n{name};Total;10", 0).map(place => place.name) == [name]
}
