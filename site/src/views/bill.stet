import ../state/edits
import ../state/session
import ./skyline { Skyline }
import ./suggestion { Suggestion }

pub view Bill() {
  <section class="panel bill" aria-label="The bill">
    <header>
      <div>
        <h2>"Campaign total"</h2>
        <p class="total"><strong>{session.cost_of(session.total)}</strong><Comparison/></p>
      </div>
      <div class="working">
        <p>
          "{session.total.with_noun("segment", "segments")} to {session.audience.with_noun("phone", "phones")}"
        </p>
        <label>
          "at R$"
          <input
            aria-label="Price of a segment"
            inputmode="decimal"
            value={session.price}
            on.change={edits.change(it => it.price = value)}
          />
          "a segment"
        </label>
      </div>
    </header>
    <Skyline/>
    <Suggestion/>
  </section>
}

view Comparison() {
  saving = session.written_total - session.total

  if saving > 0 {
    <span class="badge success">"{session.cost_of(saving)} less than as written"</span>
  }

  if session.choice.has(true) {
    <button class="link" on.click={edits.change(it => it.accepted.clear())}>
      "Turn off all changes"
    </button>
  }
}
