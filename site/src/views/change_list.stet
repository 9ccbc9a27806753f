// Every change that could be made, to turn on or off one at a time.
import icons { Icon }
import extra/data_table { DataTable, column }
import widgets/toasts
import ../changes { Change }
import ../state/edits
import ../state/session
import ../verdicts { Line, Verdict }

table look(verdict: Verdict) -> (Str, Literal) {
  :suggested  => ("Suggested", "warning")
  :turn_off   => ("Turn off", "danger")
  :in_use     => ("In use", "success")
  :not_needed => ("Not needed", "")
  :no_saving  => ("No saving", "")
  :costs_more => ("Costs more", "danger")
}

pub view ChangeList() {
  live lines =
    session.advised.map(advised => verdicts.lines(session.campaign, session.choice, advised))
  live columns = [
    column("change.from", "Change", cell_class: "wrap", also_shows: ["change.to"]),
    column("versions", "Versions"),
    column("verdict", "Advice", searchable: false),
    column("saving", "Saving", searchable: false),
    data_table.actions_column("Protect"),
  ]
  live table = data_table.table(@lines, line => "{line.number}", @columns, default_sort: "-saving")

  <p class="muted">
    "Changes work together, so their savings overlap. Each figure is what that change saves "
    "when the others are set as suggested."
  </p>
  <DataTable
    table={@table}
    label="Changes"
    empty="No approved change fits this message."
    cell={Cell}
  />
}

view Cell(line: Line, field: Text) {
  (label, tone) = look(line.verdict)

  match field {
    "change.from" => <Switch change={line.change} is_on={line.is_on}/>
    "versions" => "{line.versions}"
    "verdict" => <span class="badge {tone}">{label}</span>
    "saving" => "{if line.saving < 0 { "−" } else { "" }}{session.cost_of(line.saving.abs())}"
    else => <ProtectButton words={line.change.from}/>
  }
}

view Switch(change: Change, is_on: Bool) {
  <label>
    <input
      type="checkbox"
      role="switch"
      checked={is_on}
      on.change={edits.change(it => it.switch(change, checked))}
    />
    if is_space(change.from) {
      <span>"No-break space → " <b>"space"</b></span>
    } else {
      <span lang="pt-BR">"{change.from} → " <b>{change.to}</b></span>
    }
  </label>
}

view ProtectButton(words: Text) {
  if is_space(words) { return }
  <button
    class="ghost icon small"
    aria-label="Protect {words}"
    data-tip="Never change this"
    on.click={
      toasts.show("“{words}” is now protected.")
      edits.change(it => it.policy.protected.push(words))
    }
  >
    <Icon name={icons.lock}/>
  </button>
}

fn is_space(text: Str) -> Bool { text.char_list().all(char => char.is_space()) }
