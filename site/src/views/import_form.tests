import test_tabs { BrowserTab, css }
import ../visits { open_with, table_rows, total, town }

with test_tabs

fn open_import() -> BrowserTab {
  tab = open_with(town())
  tab.click("Neighborhoods")
  tab.click("Import")
  tab
}

test "pasted cells replace the list once they're right, and Undo brings the old one back" {
  tab = open_import()
  tab.type("Rows to import", "bairro\tendereço\tpúblico\nSé\tRua 1, 20\tmil")
  tab.click("Replace the list")
  expect tab.is_visible("Row 2 needs a whole number of phones for Sé.")
    and total(tab) == "R$ 266.00"
  tab.type("Rows to import", "bairro\tendereço\tpúblico\nSé\tRua 1, 20\t1.500")
  tab.click("Replace the list")
  expect table_rows(tab) == ["Sé Vacinação: Rua 1, 20 | 20 | 1 Unicode | 1,500 | R$ 150.00"]
  tab.click("Undo")
  expect total(tab) == "R$ 266.00"
}

test "a file in Excel's encoding keeps its accents" {
  tab = open_import()
  tab.add_file("bairros.csv", "text/csv", concat(["bairro;phones\nJap", [0xe3], "o;10"]))
  tab.drop_files("Rows to import", ["bairros.csv"])
  tab.click("Replace the list")
  expect tab.texts(css(".sent button")) == ["Japão"]
}

test "a workbook is refused, and what was pasted stays" {
  tab = open_import()
  tab.paste("Rows to import", "bairro;phones")
  tab.add_file("bairros.xlsx", "application/zip", [0x50, 0x4b, 3, 4, 0])
  tab.drop_files("Rows to import", ["bairros.xlsx"])
  expect tab.is_visible("That file couldn't be read. Save it as CSV, or paste its cells.")
  expect tab.value("Rows to import") == "bairro;phones"
}
