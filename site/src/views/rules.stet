// What the city protects, and which changes it approves.
import icons { Icon }
import widgets/combobox { MultiSelect, Option }
import ../accents { Accent }
import ../changes { Abbreviation }
import ../state/edits
import ../state/session

pub view Rules() {
  <div class="rules">
    <ProtectedWords/>
    <Abbreviations/>
    <Accents/>
  </div>
}

view ProtectedWords() {
  <section>
    <h3>"Protected words"</h3>
    <p class="muted">
      "These are never changed, and nor is any link. Type a word or a name with its accents, and press Enter."
    </p>
    <MultiSelect
      aria-label="Words to protect"
      allows_custom={true}
      options={[]}
      chosen={session.policy.protected.map(words => Option { value: words, label: words })}
      on.change={edits.change(it => it.policy.protected = value.map(option => option.value))}
    />
  </section>
}

view Abbreviations() {
  <section tabindex="-1">
    <h3>"Approved abbreviations"</h3>
    if session.policy.abbreviations.is_empty() { <p class="muted">"There are none yet."</p> }
    <ul class="abbreviations">
      for approved in session.policy.abbreviations key approved.long {
        <li>
          <span lang="pt-BR">"{approved.long} → " <b>{approved.short}</b></span>
          <button
            class="ghost icon small"
            aria-label="Remove {approved.long}"
            on.click={edits.change(
              it => it.policy.abbreviations.retain(other => other != approved)
            )}
          >
            <Icon name={icons.x}/>
          </button>
        </li>
      }
    </ul>
    <AbbreviationForm/>
  </section>
}

view AbbreviationForm() {
  var long = ""
  var short = ""
  var problem = ""

  fn approve() {
    entered = Abbreviation { long: @long.trim(), short: @short.trim() }
    @problem = session.policy.objection_to(entered) else ""
    if not @problem.is_empty() { return }
    edits.change(it => it.policy.abbreviations.push(entered))
    (@long, @short) = ("", "")
    Window.focus("long-form")
  }

  <form on.submit={approve()}>
    <label>"Full form" <input id="long-form" value={edit @long}/></label>
    <label>"Short form" <input value={edit @short}/></label>
    <button>"Approve"</button>
  </form>
  if not @problem.is_empty() { <p class="danger" role="alert">{@problem}</p> }
}

view Accents() {
  <section>
    <h3>"Approved accent removals"</h3>
    <p class="muted">"The basic alphabet has é, É, à, ü and Ç, so those always stay."</p>
    <div class="accents">
      for accent in Accent.all {
        <label>
          <input
            type="checkbox"
            aria-label={accent.label}
            checked={session.policy.accents.has(accent)}
            on.change={edits.change(it => it.policy.set_approved(accent, checked))}
          />
          <span>"{accent.label} " <span class="muted sample">{accent.costly}</span></span>
        </label>
      }
    </div>
  </section>
}
