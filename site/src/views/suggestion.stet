// The recommended combination, as one thing to accept.
import icons { Icon }
import ../advice { Advice }
import ../changes { Change }
import ../state/edits
import ../state/session
import ../version { Choice }

fn choose(wanted: Choice) {
  tested claim session.choice == wanted

  changes = copy session.campaign.changes
  edits.change(it => it.choose(changes, wanted))
}

pub view Suggestion() {
  <div
    class="suggestion"
    tabindex="-1"
    class.has-saving={session.advised is some(found) and found.plan != session.choice}
  >
    match session.advised {
      none => <p>"Looking for savings…"</p>
      some(found) if found.plan != session.choice => <Saving found={found}/>
      some(found) => <NoSaving found={found}/>
    }
  </div>
}

view Saving(found: Advice) {
  live total = session.campaign.total(found.plan)

  <Icon name={icons.lightbulb}/>
  <p>
    <strong>"Save {session.cost_of(session.total - @total)}"</strong>
    <span>
      "{steps(session.campaign.changes, session.choice, found.plan)}, for a total of {session.cost_of(@total)}."
    </span>
  </p>
  <button class="primary" on.click={choose(found.plan)}>"Apply the suggestion"</button>
}

view NoSaving(found: Advice) {
  <Icon name={icons.circle_check}/>
  <p>
    <strong>"No saving to suggest"</strong>
    if session.total == 0 {
      <span>"There's nothing to pay for yet."</span>
    } else if session.rows.all(row => row.segments <= 1 or row.audience == 0) {
      <span>"No phone gets more than one segment."</span>
    } else {
      <span>
        "To pay less, try a shorter message, more approved changes or fewer protected words."
      </span>
    }
  </p>
  if found.has_idle_change() {
    <button on.click={choose(advice.without_idle_changes(session.campaign, session.choice))}>
      "Turn off unneeded changes"
    </button>
  }
}

fn steps(all: [Change], current: [Bool], plan: [Bool]) -> Text {
  var accents = 0, abbreviations = 0, dropped = 0
  for number, change in all {
    if plan[number] == current[number] { continue }
    if current[number] {
      dropped += 1
    } else if change.kind == :accent {
      accents += 1
    } else {
      abbreviations += 1
    }
  }

  var parts = List<Text>()
  if accents > 0 {
    parts.push(accents.with_noun("accent removal", "accent removals"))
  }

  if abbreviations > 0 {
    parts.push(abbreviations.with_noun("abbreviation", "abbreviations"))
  }

  if dropped > 0 {
    parts.push("{dropped.with_noun("change", "changes")} turned off")
  }

  parts.join(" and ")
}
