import widgets/tabs
import ./change_list { ChangeList }
import ./places { Places }

table Topic | label: Str {
  changes   | "Changes"
  places    | "Neighborhoods"
}

pub view Details() {
  var topic = Topic.changes

  <section class="panel">
    <tabs.Tabs
      id="details"
      aria-label="Details"
      items={Topic.all}
      selected={@topic}
      on.select={@topic = value}
    >
      view label(each) { {each.label} }
    </tabs.Tabs>
    <tabs.Panel id="details" class="stack">
      match @topic {
        :changes => <ChangeList/>
        :places => <Places/>
      }
    </tabs.Panel>
  </section>
}
