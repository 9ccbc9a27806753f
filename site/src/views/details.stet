import widgets/tabs
import ./change_list { ChangeList }
import ./places { Places }
import ./rules { Rules }

table Topic | label: Str {
  changes   | "Changes"
  places    | "Neighborhoods"
  rules     | "Rules"
}

pub view Details() {
  var topic = Topic.changes

  <section class="panel">
    <tabs.Tabs
      id="details"
      aria-label="Details"
      items={Topic.all}
      selected={@topic}
      on.select={@topic = value}
    >
      view label(each) { {each.label} }
    </tabs.Tabs>
    <tabs.Panel id="details" class="stack">
      match @topic {
        :changes => <ChangeList/>
        :places => <Places/>
        :rules => <Rules/>
      }
    </tabs.Panel>
  </section>
}
