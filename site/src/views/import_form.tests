import test_tabs { BrowserTab, css, role }
import ../visits { open_with, saved, table_rows, total, town }

with test_tabs

fn open_import() -> BrowserTab {
  tab = open_with(town())
  tab.click("Neighborhoods")
  tab.click("Import")
  tab
}

test "pasted cells replace the list once they're right, and Undo brings the old one back" {
  tab = open_import()
  tab.type("Rows to import", "bairro\tendereço\tpúblico\nSé\tRua 1, 20\tmil")
  tab.click("Replace the list")
  expect tab.is_visible("Row 2 needs a whole number of phones for Sé.")
    and total(tab) == "R$ 266.00"
  tab.type("Rows to import", "bairro\tendereço\tpúblico\nSé\tRua 1, 20\t1.500")
  tab.click("Replace the list")
  expect table_rows(tab) == ["Sé Vacinação: Rua 1, 20 | 20 | 1 Unicode | 1,500 | R$ 150.00"]
  tab.click("Undo")
  expect total(tab) == "R$ 266.00"
}

test "a file in Excel's encoding keeps its accents" {
  tab = open_import()
  tab.add_file("bairros.csv", "text/csv", concat(["bairro;phones\nJap", [0xe3], "o;10"]))
  tab.drop_files("Rows to import", ["bairros.csv"])
  tab.click("Replace the list")
  expect tab.texts(css(".sent button")) == ["Japão"]
}

test "a workbook is refused, and what was pasted stays" {
  tab = open_import()
  tab.paste("Rows to import", "bairro;phones")
  tab.add_file("bairros.xlsx", "application/zip", [0x50, 0x4b, 3, 4, 0])
  tab.drop_files("Rows to import", ["bairros.xlsx"])
  expect tab.is_visible("That file couldn't be read. Save it as CSV, or paste its cells.")
  expect tab.value("Rows to import") == "bairro;phones"
}

test "a list with a bare comma in an address changes nothing, and is taken once that's in quotes" {
  tab = open_import()
  list = "bairro,posto,endereço,público,obs\nCentro,UBS A,Avenida Brasil, 120,48200\nLapa,UBS B,Rua 2,2000"
  tab.type("Rows to import", list)
  tab.click("Replace the list")
  expect tab.texts(role(:alert))
    == ["Row 2 has a comma and then a space. Put quotes round the cell that has the comma."]
  expect saved(tab) == town() and total(tab) == "R$ 266.00"
  tab.type("Rows to import", list.replace("Avenida Brasil, 120", `"Avenida Brasil, 120"`))
  tab.click("Replace the list")
  expect table_rows(tab) == [
    "Centro Vacinação: Avenida Brasil, 120 | 30 | 1 Unicode | 48,200 | R$ 4,820.00",
    "Lapa Vacinação: Rua 2 | 16 | 1 Unicode | 2,000 | R$ 200.00",
  ]
}

const two_places = "bairro;posto;público\nCentro;UBS A;1.000\nLapa;UBS B;2.000"

test "a list with a row of totals changes nothing" {
  tab = open_import()
  tab.type("Rows to import", "{two_places}\nTOTAL:;;3.000")
  tab.click("Replace the list")
  expect tab.texts(role(:alert))
    == ["Row 4 is “TOTAL:”, which would bill the same phones twice. Remove it."]
  expect saved(tab) == town() and total(tab) == "R$ 266.00" and tab.is_disabled("Undo")
}

test "a repeated row is imported and billed, with a warning unless its clinic is another" {
  tab = open_import()
  tab.type("Rows to import", "{two_places}\ncentro;UBS A;1.000")
  tab.click("Replace the list")
  expect tab.is_visible("4,000 segments to 4,000 phones")
  expect tab.texts(css(".alert"))
    .has("Centro is repeated, with the same clinic and address. Every row is billed.")
  tab.click("Import")
  tab.type("Rows to import", "{two_places}\nCentro;UBS C;1.000")
  tab.click("Replace the list")
  expect tab.is_visible("4,000 segments to 4,000 phones")
  expect not tab.has_text(css("main"), "repeated")
}
