import test_tabs { open_tab }
import ../fixtures { dated }
import ../visits { import_list, notice_lines, open_field_form, open_with }

with test_tabs

test "the notice stays until it's dismissed, or the draft is edited in any tab" {
  tab = open_with(dated())
  import_list(tab, "bairro;Data;Sala;;público\nSé;16/01;2;?;10")
  tab.click("Fields")
  tab.click("Next neighborhood")
  open_field_form(tab, "Data")
  tab.click("Remove")
  tab.click("Cancel")
  other = open_tab("/")
  expect notice_lines(other) == notice_lines(tab)
    and notice_lines(tab) == [
      "Added “Sala” to your fields.",
      "“Horário” had no column.",
      "Left out column 4, since a field can't be named that way.",
    ]
  match each(0..5) {
    0 => tab.click("Dismiss the notice")
    1 => tab.type("Message", "Oi")
    2 => tab.click(`Protect {Sala}`)
    3 => tab.click("Undo")
    else => other.type("Message", "Oi")
  }

  expect notice_lines(tab) == [] and notice_lines(other) == []
}

test "a notice that an earlier version of the page saved is still shown" {
  tab = open_tab("/")
  tab.store(:local, "import_notice", `{"lines":["“Sala” had no column."]}`)
  tab.reload()
  expect notice_lines(tab) == ["“Sala” had no column."]
}
