import test_tabs { BrowserTab, css, open_tab, role }
import ../fixtures { dated, dated_texts }
import ../visits {
  export_file, exported, import_list, notice_lines, open_field_form, open_import_form, open_with,
  saved, sent_texts, submit_list, table_rows, total, town,
}

with test_tabs

fn open_import() -> BrowserTab {
  tab = open_with(town())
  open_import_form(tab)
  tab
}

test "pasted cells replace the list once they're right, and Undo brings the old one back" {
  tab = open_import()
  submit_list(tab, "bairro\tendereço\tpúblico\nSé\tRua 1, 20\tmil")
  expect tab.is_visible("Row 2 needs a whole number of phones for Sé.")
    and total(tab) == "R$ 266.00"
  submit_list(tab, "bairro\tendereço\tpúblico\nSé\tRua 1, 20\t1.500")
  expect table_rows(tab) == ["Sé Vacinação: Rua 1, 20 | 20 | 1 Unicode | 1,500 | R$ 150.00"]
  tab.click("Undo")
  expect total(tab) == "R$ 266.00"
}

test "a file in Excel's encoding keeps its accents" {
  tab = open_import()
  tab.add_file("bairros.csv", "text/csv", concat(["bairro;phones\nJap", [0xe3], "o;10"]))
  tab.drop_files("Rows to import", ["bairros.csv"])
  tab.click("Replace the list")
  expect tab.texts(css(".sent button")) == ["Japão"]
}

test "a workbook is refused, and what was pasted stays" {
  tab = open_import()
  tab.paste("Rows to import", "bairro;phones")
  tab.add_file("bairros.xlsx", "application/zip", [0x50, 0x4b, 3, 4, 0])
  tab.drop_files("Rows to import", ["bairros.xlsx"])
  expect tab.is_visible("That file couldn't be read. Save it as CSV, or paste its cells.")
  expect tab.value("Rows to import") == "bairro;phones"
}

test "Ctrl+Z doesn't add rows that were deleted to those of a file" {
  tab = open_import()
  tab.type("Rows to import", "Luz;20")
  tab.press("ctrl+a")
  tab.press("backspace")
  tab.add_file("bairros.csv", "text/csv", "bairro;phones\nSé;10\n".bytes)
  tab.drop_files("Rows to import", ["bairros.csv"])
  tab.press_in("Rows to import", "ctrl+z")
  expect tab.value("Rows to import") == "bairro;phones\nSé;10\n"
}

test "a list with a bare comma in an address changes nothing, and is taken once that's in quotes" {
  tab = open_import()
  list = "bairro,posto,endereço,público,obs\nCentro,UBS A,Avenida Brasil, 120,48200\nLapa,UBS B,Rua 2,2000"
  submit_list(tab, list)
  expect tab.texts(role(:alert))
    == ["Row 2 has a comma and then a space. Put quotes round the cell that has the comma."]
  expect saved(tab) == town() and total(tab) == "R$ 266.00"
  submit_list(tab, list.replace("Avenida Brasil, 120", `"Avenida Brasil, 120"`))
  expect table_rows(tab) == [
    "Centro Vacinação: Avenida Brasil, 120 | 30 | 1 Unicode | 48,200 | R$ 4,820.00",
    "Lapa Vacinação: Rua 2 | 16 | 1 Unicode | 2,000 | R$ 200.00",
  ]
}

const landmarks =
  "Bairro;Referência;Público\nCentro;escola;1000\nLapa;\";2000\nSé;\";3000\nLuz;praça;4000"

fn open_for_landmarks() -> BrowserTab {
  tab = open_tab("/")
  tab.type("Message", `Vacina em {neighborhood}: {Referência}.`)
  tab
}

test "a list with ditto marks changes nothing" {
  tab = open_for_landmarks()
  before = saved(tab)
  import_list(tab, landmarks)
  expect tab.texts(css("dialog [role=alert]"))
    == ["Row 3 has a quotation mark that runs its cells together."]
  expect saved(tab) == before
}

test "quoted cells may have the separator, a quotation mark or a line break" {
  tab = open_for_landmarks()
  import_list(
    tab,
    "Bairro;Referência;Público\nCentro;\"escola; portão 2\";1000\nLapa;\"\"\"\";2000\n"
      + "Sé;\"ao lado\nda praça\";3000",
  )
  expect sent_texts(tab) == [
    "Vacina em Centro: escola; portão 2.",
    `Vacina em Lapa: ".`,
    "Vacina em Sé: ao lado da praça.",
  ]
  expect total(tab) == "R$ 480.00"
}

test "a cell loses the quotes round it, and a curly ditto mark is sent as it is" {
  tab = open_tab("/")
  tab.type("Message", `Perto: {Obs}`)
  import_list(tab, "Bairro;Obs;Público\nSé;\"Lima\";1\nLuz;”;1")
  expect exported(tab) == [["Perto: Lima", "GSM-7", "1"], ["Perto: ”", "UCS-2", "1"]]
  expect total(tab) == "R$ 0.16"
}

const two_places = "bairro;posto;público\nCentro;UBS A;1.000\nLapa;UBS B;2.000"

test "a list with a row of totals changes nothing" {
  tab = open_import()
  submit_list(tab, "{two_places}\nTOTAL:;;3.000")
  expect tab.texts(role(:alert))
    == ["Row 4 is “TOTAL:”, which would bill the same phones twice. Remove it."]
  expect saved(tab) == town() and total(tab) == "R$ 266.00" and tab.is_disabled("Undo")
}

test "a list with several mistakes is refused for one at a time" {
  tab = open_tab("/")
  var list = "Bairro;Obs;Público\n;a;mil\nTotal;b;mil\nLuz;\";30"
  import_list(tab, list)
  expect tab.texts(role(:alert)) == ["Row 4 has a quotation mark that runs its cells together."]
  expect total(tab) == "R$ 70,072.00"
  mendings = [
    (`"`, "c", "Row 2 has no neighborhood."),
    (";a;", "Sé;a;", "Row 2 needs a whole number of phones for Sé."),
    ("a;mil", "a;10", "Row 3 is “Total”, which would bill the same phones twice. Remove it."),
  ]
  for (wrong, right, reason) in mendings {
    list = list.replace(wrong, right)
    submit_list(tab, list)
    expect tab.texts(role(:alert)) == [reason] and total(tab) == "R$ 70,072.00"
  }
}

test "a repeated row is imported and billed, with a warning unless its clinic is another" {
  tab = open_import()
  submit_list(tab, "{two_places}\ncentro;UBS A;1.000")
  expect tab.is_visible("4,000 segments to 4,000 phones")
  expect tab.texts(css(".alert"))
    .has("Centro is repeated, with the same clinic and address. Every row is billed.")
  import_list(tab, "{two_places}\nCentro;UBS C;1.000")
  expect tab.is_visible("4,000 segments to 4,000 phones")
  expect not tab.has_text(css("main"), "repeated")
}

test "a neighborhood with two dates isn't a repeat while the message has the date" {
  tab = open_with(dated())
  import_list(tab, "bairro;DATA;público\nCentro;16/01;1.000\nCentro;23/01;1.000")
  expect saved(tab).fields == dated().fields and notice_lines(tab) == ["“Horário” had no column."]
  expect sent_texts(tab) == [
    "Vacina em Centro: 16/01, das 8h às 17h. Leve documento com foto.",
    "Vacina em Centro: 23/01, das 8h às 17h. Leve documento com foto.",
  ]
  expect tab.count(css(".alert.warning")) == 0
  tab.type("Message", dated().message.replace(`{Data}`, ""))
  expect tab.texts(css(".alert"))
    == ["Centro is repeated, with the same clinic and address. Every row is billed."]
}

const dated_list = "Bairro;Posto;Data;Horário;Público\nCentro;UBS Central;sábado, 16/01;;1.000\n"
  + "Lapa;UBS Lapa;domingo, 17/01;9h às 13h;2.000"

test "other columns become fields, which are filled in and billed" {
  tab = open_tab("/")
  tab.type("Message", dated().message)
  import_list(tab, dated_list)
  expect notice_lines(tab) == ["Added “Data” and “Horário” to your fields."]
  expect tab.texts(css(".alert.warning")) == [`{Horário} is blank for Centro.`]
  open_field_form(tab, "Horário")
  tab.type("Usual value", "8h às 17h")
  tab.click("Save")
  expect tab.count(css(".alert")) == 0 and saved(tab) == dated()
  expect sent_texts(tab) == dated_texts and total(tab) == "R$ 320.00"
  expect tab.texts(css("tbody .badge")) == ["2 Unicode", "1 Basic"]
  expect tab.count(css(".highlights .tone-costly")) == 0
}

test "a refused list leaves the fields alone too, and Undo takes back a list with its fields" {
  tab = open_with(dated())
  import_list(tab, each("bairro;Data;data;público\nSé;1;2;3", "bairro;Sala;público\nSé;1;mil"))
  expect tab.count(role(:alert)) == 1 and saved(tab) == dated() and tab.is_disabled("Undo")
  submit_list(tab, "bairro;Sala;público\nSé;1;1000")
  expect tab.is_visible("Insert Sala")
  tab.click("Undo")
  expect saved(tab) == dated()
}

test "a field in a link is warned of just where its value has a space" {
  tab = open_with(town())
  import_list(tab, "bairro;Código da UBS;Obs;público\nCentro;c1;\{clinic};10\nLapa;l 2;ok;10")
  tab.type("Message", `Veja vacina.example/{Código da UBS} {Obs}`)
  expect sent_texts(tab) == [`Veja vacina.example/c1 {clinic}`, "Veja vacina.example/l 2 ok"]
  broken = `A space in {Código da UBS} breaks the link for Lapa.`
  expect tab.texts(css(".alert")) == [broken]
  tab.type("Message", `Veja vacina.example/{Código da UBS} {obs}`)
  expect tab.texts(css(".alert")) == [broken, `{obs} isn't a field, so it would be sent unfilled.`]
}

test "an export is imported with the same texts and bill, without its last four columns" {
  set_time_limit(120s)
  tab = open_with(dated())
  import_list(tab, export_file(tab))
  expect notice_lines(tab) == [
    "Left out “message”, “encoding”, “segments” and “cost”, since a field can't be named that way.",
  ]
  expect saved(tab).fields == dated().fields
  expect sent_texts(tab) == dated_texts and total(tab) == "R$ 320.00"
}
