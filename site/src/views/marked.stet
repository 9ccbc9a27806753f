import ../marks { Mark, runs }

// Highlighted text.
pub view Marked(marks: [Mark]) {
  for i, run in runs(marks) key i {
    <span class="tone-{run.tone.name} lock-{run.lock.name}">{run.text}</span>
  }
}

pub view Legend() {
  <ul class="legend" aria-label="What the highlights mean">
    <li><span class="tone-costly">"ã"</span>" forces Unicode"</li>
    <li><span class="tone-extended">"€"</span>" counts twice"</li>
    <li><span class="tone-changed">"Av."</span>" changed when sent"</li>
    <li>
      <span class="lock-protected">"SUS"</span>" link, or protected word or field, never changed"
    </li>
  </ul>
}
