import test_tabs { css, open_tab }
import ../visits { exported_rows, import_list, open_with, table_rows, total, town }

with test_tabs

test "the bill is each version's segments times its audience, at the price" {
  tab = open_with(town())
  expect total(tab) == "R$ 266.00"
  expect tab.is_visible("2,660 segments to 1,230 phones")
  tab.type("Price of a segment", "0.0625")
  tab.press("enter")
  expect total(tab) == "R$ 166.25"
}

test "a price that makes no sense leaves the bill as it was" {
  tab = open_with(town())
  tab.type("Price of a segment", each("", "0", "-1", "abc", "11"))
  tab.press("enter")
  expect total(tab) == "R$ 266.00"
}

test "each row and the total are rounded by themselves, and the export isn't rounded" {
  tab = open_tab("/")
  tab.type("Message", `Perto: {Obs}`)
  import_list(tab, "Bairro;Obs;Público\nSé;\"Lima\";1\nLuz;”;1")
  tab.type("Price of a segment", "0.005")
  tab.press("enter")
  expect table_rows(tab)
    == ["Sé Perto: Lima | 11 | 1 Basic | 1 | R$ 0.01", "Luz Perto: ” | 8 | 1 Unicode | 1 | R$ 0.01"]
  expect total(tab) == "R$ 0.01"
  expect exported_rows(tab).map(cells => cells[7]) == ["0.0050", "0.0050"]
}
