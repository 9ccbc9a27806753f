import test_tabs { css }
import ../visits { open_with, total, town }

with test_tabs

test "the bill is each version's segments times its audience, at the price" {
  tab = open_with(town())
  expect total(tab) == "R$ 266.00"
  expect tab.is_visible("2,660 segments to 1,230 phones")
  tab.type("Price of a segment", "0.0625")
  tab.press("enter")
  expect total(tab) == "R$ 166.25"
}

test "a price that makes no sense leaves the bill as it was" {
  tab = open_with(town())
  tab.type("Price of a segment", each("", "0", "-1", "abc", "11"))
  tab.press("enter")
  expect total(tab) == "R$ 266.00"
}
