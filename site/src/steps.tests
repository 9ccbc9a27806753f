// Takes random steps on the page and on a plain model, and compares them after each one.
import random { Rng }
import test_tabs { BrowserTab, css, wait }
import ./accents { Accent }
import ./changes { Abbreviation, Change, Policy }
import ./draft { Draft }
import ./field { Field, Fields }
import ./fixtures { padded, pick }
import ./model
import ./neighborhood { Neighborhood }
import ./visits {
  add_field, approve, exported_rows, import_list, open_field_form, open_place_form, open_with,
  saved, switch_optional, switch_protection, total,
}

with test_tabs

// These are few, and they overlap, so that one step often gets in another's way.
const phrases: List<Text> = [
  "São João", "Posto de Saúde", "Saúde", "número", "vacinação", "saúde.example/número/São", "Pará",
  "€",
]

const abbreviations: List<Abbreviation> = [
  Abbreviation { long: "Posto de Saúde", short: "PS" },
  Abbreviation { long: "Posto", short: "P." },
  Abbreviation { long: "número", short: "nº" },
  Abbreviation { long: "São", short: "S." },
  Abbreviation { long: "Bairro", short: "Bº" },
]

const removals: List<Accent> = [:tilde, :acute, :cedilla]

// The first two can't both be names.
const field_names: List<Text> = ["Dia útil", "DIA UTIL", "Sala"]

type Step =
  | write
  | add_place
  | edit_place
  | remove_place
  | import_places
  | add_field
  | edit_field
  | remove_field
  | switch_field
  | switch_optional
  | switch_protection
  | switch_abbreviation
  | switch_accent
  | switch_change
  | apply_suggestion
  | undo
  | redo
  | reload

// Some steps come more often, so that changes are usually on, and Redo has something to do.
const deck: List<Step> = Step.all
  + [:apply_suggestion, :apply_suggestion, :switch_change, :switch_field, :undo, :undo, :redo]

// A message and its values together come near 70, 134 or 160 characters.
fn some_text(edit dice: Rng) -> Text {
  padded("{pick(edit dice, phrases)} {pick(edit dice, phrases)}", 52 + dice.below(30))
}

fn some_message(edit dice: Rng) -> Text {
  `{address} {clinic} {neighborhood} `
    + pick(edit dice, [`{Dia útil} `, `{Dia útil} {Sala} `, `– {Dia útil} - {Sala} `, ""])
    + if dice.below(4) == 0 { pick(edit dice, phrases) } else { some_text(edit dice) }
}

fn some_place(edit dice: Rng, id: Int) -> Neighborhood {
  address = some_text(edit dice)
  Neighborhood {
    id,
    name: "Bairro {id}",
    clinic: "",
    address,
    audience: pick(edit dice, [0, 7, 100, 350]),
  }
}

// At one real a segment, the page's sums of money are counts of segments.
fn first_draft(edit dice: Rng) -> Draft {
  var fields = Fields()
  _ = fields.add("Dia útil", usual: pick(edit dice, phrases))
  fields.set_optional(:clinic, dice.below(2) == 0)
  Draft {
    message: some_message(edit dice),
    places: [some_place(edit dice, 0), some_place(edit dice, 1), some_place(edit dice, 2)],
    policy: Policy { abbreviations, accents: removals, protected: ["São João"] },
    price: 1,
    // This one is in every version, and is costly, so the advice is often to turn it off.
    accepted: [Change { kind: :abbreviation, from: "Bairro", to: "Bº" }],
    fields,
  }
}

// A step takes about half a second, so this has a few seeds in place of 200 generated lists.
test "the page keeps the three rules after every step" {
  set_time_limit(120s)
  var dice = random.new(each(0..20))
  var draft = first_draft(edit dice), past = List<Draft>(), future = List<Draft>()
  tab = open_with(draft)
  for _ in 0..25 {
    step = pick(edit dice, deck)
    match step {
      :undo => if past.pop() is some(earlier) {
        tab.click("Undo")
        future.push(replace(edit draft, earlier))
      }
      :redo => if future.pop() is some(later) {
        tab.click("Redo")
        past.push(replace(edit draft, later))
      }
      :reload => {
        tab.reload()
        (past, future) = ([], [])
      }
      else => {
        before = copy draft
        take_step(tab, step, edit draft, edit dice)
        if draft != before {
          past.push(before)
          future.clear()
        }
      }
    }

    expect saved(tab) == draft
    expect tab.is_disabled("Undo") == past.is_empty()
      and tab.is_disabled("Redo") == future.is_empty()
    check_bill(tab, draft)
    check_suggestion(tab, draft)
  }
}

fn reais(segments: Int) -> Text { "R$ {segments.with_commas()}.00" }

// The export has just the model's texts, so no link, protected word or unapproved word has changed.
fn check_bill(tab: BrowserTab, draft: Draft) {
  expect total(tab) == reais(model.total(draft))
  if draft.places.is_empty() { return }
  rows = exported_rows(tab)
  expect rows.size == draft.places.size
  for at, place in draft.places {
    text = model.as_sent(draft, place)
    count = model.count_segments(text)
    cells = rows[at]
    expect [cells[0], cells[3], cells[4], cells[6], cells[7]]
      == [place.name, "{place.audience}", text, "{count}", "{count * place.audience}.0000"]
    expect cells[8..] == draft.fields.all[3..].map(field => model.value(field, place))
  }
}

// Reads the suggestion from the list of changes, and has the model work out what it would cost.
fn check_suggestion(tab: BrowserTab, draft: Draft) {
  advised = advised_changes(tab)
  expect tab.is_visible("Apply the suggestion") == not advised.is_empty()
  if advised.is_empty() { return }
  planned = switched(draft, advised)
  expect model.total(planned) < model.total(draft)
  expect tab.is_visible("Save {reais(model.total(draft) - model.total(planned))}")
  expect tab.texts(css(".suggestion span"))[0]
    .ends_with("a total of {reais(model.total(planned))}.")
  for change in advised {
    expect model.total(switched(planned, [change])) > model.total(planned)
  }
}

fn listed_changes(tab: BrowserTab) -> List<Change> {
  tab.click("Changes")
  tab.texts(css("tbody label")).map(label => {
    (from, to) = label.cut_text(" → ")
    short = to else ""
    is_abbreviation = abbreviations.has(Abbreviation { long: from, short })
    Change { kind: if is_abbreviation { :abbreviation } else { :accent }, from, to: short }
  })
}

fn advised_changes(tab: BrowserTab) -> List<Change> {
  listed = listed_changes(tab)
  var advised = List<Change>()
  for at, verdict in tab.texts(css("tbody .badge")) {
    if verdict == "Suggested" or verdict == "Turn off" { advised.push(listed[at]) }
  }

  advised
}

fn switched(take draft: Draft, changes: [Change]) -> Draft {
  for change in changes { _ = toggle(edit draft.accepted, change) }
  draft
}

// Returns whether the item is now in the list.
fn toggle<T: Equal + Copy + Owned>(edit items: List<T>, take item: T) -> Bool {
  was_in = items.has(item)
  if was_in { items.retain(other => other != item) } else { items.push(item) }
  not was_in
}

// Takes the step on both the page and `draft`, unless there's nothing for it to act on.
fn take_step(tab: BrowserTab, step: Step, edit draft: Draft, edit dice: Rng) {
  next_id = (draft.places.map(each => each.id).max() else -1) + 1
  match step {
    :write => {
      message = some_message(edit dice)
      if message == draft.message { return }
      tab.type("Message", message)
      wait(1s)
      draft.message = message
    }
    :add_place => {
      added = some_place(edit dice, next_id)
      tab.click("Neighborhoods")
      tab.click("Add a neighborhood")
      tab.type("Name", added.name)
      tab.type("Address", added.address)
      tab.type("Phones to text", "{added.audience}")
      tab.click("Save")
      draft.places.push(added)
    }
    :edit_place => {
      at = some_position(draft, edit dice) else return
      open_place_form(tab, draft.places[at].name)
      draft.places[at].clinic = pick(edit dice, phrases)
      tab.type("Clinic", draft.places[at].clinic)
      if some_own_field(draft, edit dice) is some(field) and field.source is :own(id) {
        draft.places[at].values[id] = pick(edit dice, phrases)
        tab.type(field.name, draft.places[at].values[id])
      }

      tab.click("Save")
    }
    :remove_place => {
      at = some_position(draft, edit dice) else return
      open_place_form(tab, draft.places[at].name)
      tab.click("Remove")
      draft.places.remove(at)
    }
    :import_places => {
      draft.places = [some_place(edit dice, next_id), some_place(edit dice, next_id + 1)]
      heading = pick(edit dice, field_names)
      filled = namesake(draft, heading) else draft.fields.add(heading)
      :own(id) = filled.source else panic("no standard field has such a name")
      draft.places[0].values[id] = pick(edit dice, phrases)
      lines = draft.places.map(
        each => "{each.name};{each.address};{each.audience};{each.values.get(id) else ""}"
      )
      import_list(tab, "bairro;endereço;público;{heading}\n{lines.join("\n")}")
    }
    :add_field => {
      (name, usual) = (pick(edit dice, field_names), pick(edit dice, phrases))
      add_field(tab, name, usual)
      if namesake(draft, name) is not none { return tab.click("Cancel") }
      _ = draft.fields.add(name, usual: usual)
    }
    :edit_field => {
      field = some_own_field(draft, edit dice) else return
      open_field_form(tab, field.name)
      (name, usual) = (pick(edit dice, field_names), pick(edit dice, phrases + [""]))
      tab.type("Name", name)
      tab.type("Usual value", usual)
      tab.click("Save")
      is_taken = namesake(draft, name) is some(other) and other != field
      if is_taken or (name != field.name and draft.message.contains("\{{name}}")) {
        return tab.click("Cancel")
      }

      draft.message = draft.message.replace("\{{field.name}}", "\{{name}}")
      _ = draft.fields.rename(field.source, name)
      draft.fields.set_usual(field.source, usual)
    }
    :remove_field => {
      field = some_own_field(draft, edit dice) else return
      open_field_form(tab, field.name)
      tab.click("Remove")
      if draft.message.contains("\{{field.name}}") { return tab.click("Cancel") }
      draft.fields.remove(field.source)
      :own(id) = field.source else panic("only the writer's own fields have a form")
      for edit place in draft.places { place.values.swap_remove(id) }
    }
    :switch_field => {
      field = pick(edit dice, draft.fields.all)
      switch_protection(tab, field.name)
      draft.fields.set_protected(field.source, not field.is_protected)
    }
    :switch_optional => {
      field = pick(edit dice, draft.fields.all)
      switch_optional(tab, field.name)
      draft.fields.set_optional(field.source, not field.is_optional)
    }
    :switch_protection => {
      words = pick(edit dice, phrases[..5])
      tab.click("Rules")
      if toggle(edit draft.policy.protected, words) {
        tab.type("Words to protect", words)
        tab.press("enter")
      } else {
        tab.click("Remove: {words}")
      }
    }
    :switch_abbreviation => {
      chosen = pick(edit dice, abbreviations)
      tab.click("Rules")
      if toggle(edit draft.policy.abbreviations, chosen) {
        approve(tab, chosen.long, chosen.short)
      } else {
        tab.click("Remove {chosen.long}")
      }
    }
    :switch_accent => {
      accent = pick(edit dice, removals)
      tab.click("Rules")
      tab.click(accent.label)
      _ = toggle(edit draft.policy.accents, accent)
    }
    :switch_change => {
      listed = listed_changes(tab)
      if listed.is_empty() { return }
      change = pick(edit dice, listed)
      tab.click("{change.from} → {change.to}")
      draft = switched(draft, [change])
    }
    :apply_suggestion => {
      advised = advised_changes(tab)
      if advised.is_empty() { return }
      tab.click("Apply the suggestion")

      // The order in which they're saved is the page's own affair.
      accepted = saved(tab).accepted
      expect Set.of(accepted) == Set.of(switched(draft, advised).accepted)
      draft.accepted = accepted
    }
    :undo | :redo | :reload => panic("the test itself keeps the history")
  }
}

fn some_position(draft: Draft, edit dice: Rng) -> Int? {
  if draft.places.is_empty() { none } else { dice.below(draft.places.size) }
}

fn namesake(draft: Draft, name: Str) -> Field? {
  draft.fields.all[3..].first_where(field => (field.name == "Sala") == (name == "Sala"))
}

fn some_own_field(draft: Draft, edit dice: Rng) -> Field? {
  if draft.fields.all.size == 3 { none } else { pick(edit dice, draft.fields.all[3..]) }
}
