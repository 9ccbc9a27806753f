import test_tabs { css }
import ../visits { open_with, total, town }

with test_tabs

test "the bill follows the typing, and the message outlasts a reload" {
  tab = open_with(town())
  tab.type("Message", `Vacina: {address}`)
  expect total(tab) == "R$ 166.00"
  tab.reload()
  expect tab.value("Message") == `Vacina: {address}`
  tab.type("Message", "")
  expect total(tab) == "R$ 0.00"
}

test "a field is inserted at the caret, and typing goes on after it" {
  tab = open_with(town())
  tab.type("Message", "Vá à !")
  tab.press("left")
  tab.click("Insert clinic")
  tab.press(",")
  tab.click("Insert address")
  expect tab.value("Message") == `Vá à {clinic},{address}!`
}
