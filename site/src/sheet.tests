// Separators, commas and quotation marks, followed from the text to the neighborhoods.
import ./field { Fields }
import ./fixtures { pick_by }
import ./importing { read_list }
import ./lists { awkward_cells, own_values, read_places, refusal_of }
import ./neighborhood { Neighborhood }

test "a refusal gives the row's number in the spreadsheet, which counts blank rows" {
  expect refusal_of("bairro;phones\n\nSé;1\n;\nLuz;x")
    == "Row 5 needs a whole number of phones for Luz."
  expect refusal_of("\nbairro;posto;phones\nSé;\"A\nB\";1\n;UBS;2") == "Row 4 has no neighborhood."
}

// A spreadsheet doesn't escape a quotation mark in the cells that it copies.
test "ditto marks in pasted cells don't swallow a neighborhood" {
  pasted = "bairro\tposto\tpúblico\nPari\tUBS\t5\nSé\t\"\t100\nLuz\t\"\t200"
  expect refusal_of(pasted) == "Row 3 has a quotation mark that runs its cells together."
}

test "ditto marks refuse the list, whatever the separator and whichever column they're in" {
  text = each(
    "Bairro;Referência;Público\nCentro;escola;1000\nLapa;\";2000\nSé;\";3000\nLuz;praça;4000",
    "Bairro;Público;Referência\nCentro;1000;escola\nLapa;2000;\"\nSé;3000;\"\nLuz;4000;praça",
  )
  expect refusal_of(text.replace(";", each(";", ",", "|", "\t")))
    == "Row 3 has a quotation mark that runs its cells together."
}

test "a ditto mark is named even where it hides which separator the list has" {
  expect refusal_of(
    "bairro;perto;público\nLapa;\";20\nSé;Rua 1, 2;30\nLuz;Rua 3, 4;40\nPari;Rua 5, 6;50"
  ) == "Row 2 has a quotation mark that runs its cells together."
}

test "pasted cells give every neighborhood its own audience, or else are refused" (
  draws: [(u8, u8); 3],
) {
  lines = List.filled_by(draws.size, i => {
    (clinic, address) = (pick_by(draws[i].0, awkward_cells), pick_by(draws[i].1, awkward_cells))
    "Bairro {i}\t{clinic}\t{address}\t{100 + i}\t2027"
  })

  places = read_places("bairro\tposto\tendereço\tpúblico\tano\n{lines.join("\n")}", 0) catch _ {
    expect lines.any(line => line.contains("\t\""))
    return
  }

  expect places.map(place => "{place.name}: {place.audience}")
    == ["Bairro 0: 100", "Bairro 1: 101", "Bairro 2: 102"]
}

const ditto_marks: List<Text> = [`"`, `" `, ` "`, "\"\u{a0}"]

// Each of these is a cell as it's written, and what it means. A # stands for the separator.
const sound_cells: List<(Text, Text)> = [
  ("escola", "escola"),
  ("", ""),
  (`""`, ""),
  (`""""`, `"`),
  (`Sala 5"`, `Sala 5"`),
  (`"a#"`, "a#"),
  (`" a#""#b"`, `a#"#b`),
  ("\"a\n\"\"\nb\"", `a " b`),
]

test "a list gives each neighborhood its own cells, or is refused at its first ditto mark" (
  draws: [[u8; 2]; 3],
  has_last_break: Bool,
) {
  (separator, ending) = (each(";", ",", "|", "\t"), each("\n", "\r\n", "\r"))
  var text = "\u{feff}perto#bairro#público#obs{ending}", meant = List<Text>(), dittos = List<Int>()
  for i, row in draws {
    cells = row.map(draw => if draw % 8 == 7 {
      dittos.push(i + 3)
      (pick_by(draw / 8, ditto_marks), Text(""))
    } else {
      // Pasted cells can't have a tab.
      pick_by(draw / 8, sound_cells[..if separator == "\t" { 5 } else { sound_cells.size }])
    })

    text.add("{ending}{cells[0].0}#Bairro {i}#{100 + i}#{cells[1].0}")
    meant.push("perto={cells[0].1}|obs={cells[1].1}".replace("#", separator))
  }

  list = text.replace("#", separator) + if has_last_break { ending } else { "" }
  if dittos.first() is some(number) {
    expect refusal_of(list) == "Row {number} has a quotation mark that runs its cells together."
    return
  }

  imported = read_list(list, 0, Fields())
  expect imported.places.map(place => "{place.name}: {place.audience}")
    == ["Bairro 0: 100", "Bairro 1: 101", "Bairro 2: 102"]
  expect own_values(imported) == meant
}

test "a house number after a bare comma isn't taken for the audience" {
  expect refusal_of("bairro,address,phones\nCentro,Rua Sete,18,5000")
    .starts_with("Row 2 has more cells")
}

const obs_headings = "bairro,posto,endereço,público,obs"

test "a house number after a bare comma isn't taken for the audience, even in a short row" {
  expect refusal_of("{obs_headings}\nCentro,UBS A,Avenida Brasil, 120,48200\nLapa,UBS B,Rua 2,2000")
    == "Row 2 has a comma and then a space. Put quotes round the cell that has the comma."
}

test "an address may have a comma if it's in quotes, or if commas don't separate the cells" {
  centro = read_places(
    each(
      "{obs_headings}\nCentro,UBS A,\"Avenida Brasil, 120\",48200\nLapa,UBS B,Rua 2,2000",
      "bairro;endereço;público\nCentro;Avenida Brasil, 120;48200",
    ),
    0,
  )[0]
  expect centro.address == "Avenida Brasil, 120" and centro.audience == 48_200
}

test "a list may have a space after every comma, if its headings do" {
  expect read_places("bairro, posto, público\nCentro, UBS A, 100", 0)
    == [Neighborhood { id: 0, name: "Centro", clinic: "UBS A", address: "", audience: 100 }]
}

const written_cells: List<Text> = [
  "UBS",
  "Rua 1, 20",
  "Rua 1,\u{a0}20",
  "Sé, 2, 3",
  " 7",
  `Sala 5", 9`,
  "Fim, ",
]

// Each row has a name, a clinic and an address, with or without quotes, and may leave off its
// notes.
test "a comma-separated list is read as it was meant, or refused at its first bare comma" (
  draws: [[(u8, Bool); 3]; 2],
  has_notes: Bool,
) {
  var text = "bairro,posto,endereço,público,\"obs, se houver\",ano,mês\r\n\r\n"
  var meant = List<Neighborhood>(), bare_rows = List<Int>()
  for id, row in draws {
    cells = row.map(draw => pick_by(draw.0, written_cells))
    for at, each in cells {
      is_quoted = row[at].1
      text.add(if is_quoted { "\"{each.replace("\"", "\"\"")}\"," } else { "{each}," })
      has_comma_and_space = each.has(',') or (at > 0 and each.starts_with(" "))
      if has_comma_and_space and not is_quoted { bare_rows.push(id + 3) }
    }

    text.add(if has_notes { "100,\"A,\nB, C\"\r\n" } else { "100\r\n" })
    (name, clinic, address) = (cells[0].trim(), cells[1].trim(), cells[2].trim())
    values = if has_notes { Map.of_pairs([(0, Text("A, B, C"))]) } else { Map<Int, Text>() }
    meant.push(Neighborhood { id, name, clinic, address, audience: 100, values })
  }

  if bare_rows.first() is some(number) {
    expect refusal_of(text).starts_with("Row {number} has")
      and refusal_of(text).contains("Put quotes")
  } else {
    expect read_places(text, 0) == meant
  }
}
