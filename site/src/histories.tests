test "the message's history goes back and forth a step at a time" {
  var history = MessageHistory()
  history.record("", "O", true)
  history.record("O", "Oi", false)
  history.record("Oi", "Oi!", true)
  expect history.retrace(:back, "Oi!") == "Oi"
  expect history.retrace(:back, "Oi") == ""
  expect history.retrace(:back, "") is none
  expect history.retrace(:forward, "") == "Oi"
}

test "it doesn't go back past a message that came from elsewhere" {
  var history = MessageHistory()
  history.record("", "Oi", true)
  if each(true, false) {
    history.record("Olá", "Olá!", true)
    expect history.retrace(:back, "Olá!") == "Olá"
  }

  expect history.retrace(:back, "Olá") is none
}
