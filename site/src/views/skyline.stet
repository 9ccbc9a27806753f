// The bill drawn as a city. A neighborhood is a building that's as wide as its audience, with a
// floor for each segment, so its area is its cost.
import ../money
import ../report { Row }
import ../state/session

live written = floors([])
live planned = floors(session.advised?.plan else session.choice)
live tallest = (@written + [3]).max() else 3

fn floors(choice: [Bool]) -> List<Int> {
  session.campaign.mailings.map(mailing => mailing.version.segment_count(choice))
}

pub view Skyline() {
  if session.audience == 0 { return }
  <figure>
    <div class="city">
      for row in session.rows if row.audience > 0 { <Building row={row}/> }
    </div>
    <figcaption>
      <span>"A floor is a segment, and width is audience, so the area is the bill."</span>
      <span class="key">
        <span><i class="paid is-basic"></i>"Basic"</span>
        <span><i class="paid is-unicode"></i>"Unicode"</span>
        <span><i class="avoidable is-unicode"></i>"Can be saved"</span>
        <span><i class="saved"></i>"Saved"</span>
      </span>
    </figcaption>
  </figure>
}

// The keyboard skips the buildings, of which there may be hundreds, and uses the phone's list.
view Building(row: Row) {
  share = F64(row.audience) / F64(max(session.audience, 1)) * 100.0
  label = "{row.name}: {row.segments} × {row.audience.with_commas()} = {money.show(row.cost)}"

  <button
    class="plain building is-{row.encoding.name}"
    style.width="{share}%"
    tabindex="-1"
    aria-label={label}
    aria-pressed={session.previewed?.place.id == row.id}
    data-tip={label}
    on.click={session.preview(row.id)}
  >
    <span class="floors">
      for level in 0..@written[row.position] {
        <span
          class="floor {floor_kind(level, row.segments, @planned[row.position])}"
          style.height="{100.0 / F64(@tallest)}%"
        ></span>
      }
    </span>
    <span class="name">{row.name}</span>
  </button>
}

fn floor_kind(level: Int, now: Int, with_advice: Int) -> Literal {
  if level >= now { "saved" } else if level >= with_advice { "avoidable" } else { "paid" }
}
