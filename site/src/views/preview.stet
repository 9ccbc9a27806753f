// One neighborhood's version on a phone, and the segments that it's sent in.
import icons { Icon }
import ../campaign { Mailing }
import ../explanation
import ../marks
import ../segments { Split }
import ../state/session
import ./marked { Marked }

pub view Preview() {
  <aside id="preview" class="preview" aria-label="Preview">
    if session.previewed is some(mailing) {
      <Phone mailing={mailing}/>
    } else {
      <p class="panel muted">"Add a neighborhood to see its message here."</p>
    }
  </aside>
}

view Phone(mailing: Mailing) {
  live sent = marks.as_sent(mailing.version, session.choice)
  live split = segments.split(@sent.map(mark => mark.char))
  live count = @split.parts.size

  <div class="phone">
    <Chooser id={mailing.place.id}/>
    <div class="screen">
      if @sent.is_empty() {
        <p class="muted">"There's nothing to send yet."</p>
      } else {
        <p class="bubble" lang="pt-BR"><Marked marks={@sent}/></p>
      }
      if explanation.why_as_written(mailing.version, session.choice) is some(reason) {
        <p class="unchanged">{reason}</p>
      }
    </div>
  </div>
  if @count > 0 {
    <section class="panel is-{@split.encoding.name}">
      <header>
        <h3>{@count.with_noun("segment", "segments")}</h3>
        <span class="badge">"{@split.encoding.label}, length {@split.length}"</span>
      </header>
      <Parts split={@split}/>
      <ul class="reasons">
        for i, reason in explanation.of(@sent, @split) key i { <li>{reason}</li> }
      </ul>
      <p class="sum">
        <span>"{@count} × {mailing.place.audience.with_noun("phone", "phones")}"</span>
        <strong>{session.cost_of(mailing.billed(session.choice))}</strong>
      </p>
    </section>
  }
}

view Chooser(id: Int) {
  <div class="chooser">
    <button
      class="ghost icon"
      aria-label="Previous neighborhood"
      on.click={session.step_preview(-1)}
    >
      <Icon name={icons.chevron_left}/>
    </button>
    <select aria-label="Neighborhood to preview" value={id} on.change={session.preview(value)}>
      for place in session.places { <option value="{place.id}">{place.name}</option> }
    </select>
    <button class="ghost icon" aria-label="Next neighborhood" on.click={session.step_preview(1)}>
      <Icon name={icons.chevron_right}/>
    </button>
  </div>
}

// Each bar is a whole segment wide, so the room that its header takes can be seen.
view Parts(split: Split) {
  whole = F64(split.encoding.whole_room)
  header = F64(split.encoding.whole_room - split.room())

  <ol class="parts">
    for i, part in split.parts key i {
      <li>
        <span class="meter">
          <span class="lost" style.width="{header / whole * 100.0}%"></span>
          <span class="used" style.width="{F64(part.used) / whole * 100.0}%"></span>
        </span>
        "{part.used} of {split.room()}"
      </li>
    }
  </ol>
}
