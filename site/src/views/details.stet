import widgets/tabs
import ../session
import ../warnings
import ./change_list { ChangeList }
import ./field_list { FieldList }
import ./places { Places }
import ./rules { Rules }

table Topic | label: Str {
  changes   | "Changes"
  places    | "Neighborhoods"
  fields    | "Fields"
  rules     | "Rules"
}

pub view Details() {
  var topic = Topic.changes
  live repeats = warnings.about_repeats(session.places)

  <section class="panel">
    // This is beside the list, to be in view after an import, and shows whichever tab is open.
    if @repeats is some(warning) { <p class="alert warning">{warning}</p> }
    <tabs.Tabs
      id="details"
      aria-label="Details"
      items={Topic.all}
      selected={@topic}
      on.select={@topic = value}
    >
      view label(each) { {each.label} }
    </tabs.Tabs>
    <tabs.Panel id="details" class="stack">
      match @topic {
        :changes => <ChangeList/>
        :places => <Places/>
        :fields => <FieldList/>
        :rules => <Rules/>
      }
    </tabs.Panel>
  </section>
}
