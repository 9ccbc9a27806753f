import test_tabs { css, open_tab }
import ./visits { total }

with test_tabs

test "a first visit shows the sample campaign" {
  tab = open_tab("/")
  expect total(tab) == "R$ 70,072.00"
}
