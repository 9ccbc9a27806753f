import icons { Icon }
import widgets/tabs
import ../state/import_notice
import ../state/session
import ../template
import ../warnings
import ./change_list { ChangeList }
import ./field_list { FieldList }
import ./places { Places }
import ./rules { Rules }

table Topic | label: Str {
  changes   | "Changes"
  places    | "Neighborhoods"
  fields    | "Fields"
  rules     | "Rules"
}

pub view Details() {
  var topic = Topic.changes
  live used = session.fields.own().filter(field => template.uses(session.pieces, field.source))
  live repeats = warnings.about_repeats(session.places, @used)

  <section class="panel">
    // These are beside the list, to be in view after an import, and show whichever tab is open.
    <ImportNotice/>
    if @repeats is some(warning) { <p class="alert warning">{warning}</p> }
    <tabs.Tabs
      id="details"
      aria-label="Details"
      items={Topic.all}
      selected={@topic}
      on.select={@topic = value}
    >
      view label(each) { {each.label} }
    </tabs.Tabs>
    <tabs.Panel id="details" class="stack">
      match @topic {
        :changes => <ChangeList/>
        :places => <Places/>
        :fields => <FieldList/>
        :rules => <Rules/>
      }
    </tabs.Panel>
  </section>
}

view ImportNotice() {
  if import_notice.lines.is_empty() { return }
  <div class="alert imported" role="status">
    <div>
      for i, line in import_notice.lines key i { <p>{line}</p> }
    </div>
    <button
      class="ghost icon small"
      aria-label="Dismiss the notice"
      on.click={import_notice.dismiss()}
    >
      <Icon name={icons.x}/>
    </button>
  </div>
}
