import ./fixtures { campaign_for, dated, pick_by }

fn texts(draft: Draft) -> List<Text> {
  campaign_for(draft).mailings.map(mailing => mailing.version.written)
}

const scraps: List<Text> = [`{Data}`, `{Horário}`, `{Dia}`, `{data}`, `{`, `}`, "Data", "Dia", " "]

fn with_message(draws: [u8]) -> Draft {
  var draft = dated()
  draft.message = draws.map(draw => pick_by(draw, scraps)).join("")

  // One neighborhood has a gap.
  draft.fields.set_optional(:own(0), true)
  draft.places.push(Neighborhood { ..draft.places[0], id: 18, values: Map() })
  draft
}

test "renaming changes no text, and is refused only if the message has the new placeholder" (
  draws: List<u8>,
) {
  before = with_message(draws)
  name = each("Dia", "data", "Data")
  clashes = name != "Data" and before.message.contains("\{{name}}")
  var draft = copy before
  draft.rename_field(:own(0), name) catch _ {
    expect clashes and draft == before
    return
  }

  expect not clashes and texts(draft) == texts(before)
  expect draft.message == before.message.replace(`{Data}`, "\{{name}}")
  expect draft.fields.own().map(field => field.name) == [name, "Horário"]
}

test "removing changes no text, and is refused only if the message has the placeholder" (
  draws: List<u8>,
) {
  before = with_message(draws)
  var draft = copy before
  draft.remove_field(:own(0)) catch _ {
    expect before.message.contains(`{Data}`) and draft == before
    return
  }

  expect not before.message.contains(`{Data}`) and texts(draft) == texts(before)
  expect draft.fields.own() == before.fields.own()[1..]
}
