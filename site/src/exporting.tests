import ./draft { Draft }
import ./fixtures { campaign_for, dated, pick_by }
import ./importing { Imported, read_list }
import ./lists { awkward_cells, own_values, read_places }
import ./sample

fn export_of(draft: Draft) -> Text {
  mailings = campaign_for(draft).mailings
  write_messages(mailings, draft.fields, [], draft.price)
}

test "an export can be imported again" {
  draft = sample.vaccination_day()
  expect read_places(export_of(draft), 0) == draft.places
}

test "an export can be imported again when its message has two lines and commas" {
  var draft = sample.vaccination_day()
  draft.message = "Vacina em \{neighborhood},\n\{address}, \"hoje\",\n"
  expect read_places(export_of(draft), 0) == draft.places
}

test "an export's fields are imported again, whatever their names and values" (draws: [u8; 4]) {
  texts = draws.map(draw => pick_by(draw, awkward_cells))
  var draft = dated()
  _ = draft.fields.add("{texts[0]}|1", usual: texts[1])
  _ = draft.fields.add("2\t{texts[2]}")
  draft.places[0].values[3] = texts[3]
  imported = read_list(export_of(draft), 0, Fields())
  expect own_values(imported)
    == own_values(Imported { ..imported, places: draft.places, fields: draft.fields })
}
