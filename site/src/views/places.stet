// Every neighborhood, with its version as it will be sent.
import icons { Icon }
import extra/data_table { DataTable, column }
import ../marks
import ../money
import ../neighborhood { Neighborhood }
import ../report { Row }
import ../state/session
import ./import_form { ImportForm }
import ./marked { Marked }
import ./place_form { PlaceForm }

type Form = closed | adding | editing(Neighborhood) | importing

pub view Places() {
  var open_form = Form.closed
  live columns = [
    column("name", "Neighborhood", cell_class: "wrap", also_shows: ["text"]),
    column("length", "Length"),
    column("segments", "Segments"),
    column("audience", "Phones"),
    column("cost", "Cost"),
    data_table.actions_column("Edit"),
  ]
  live table = data_table.table(session.rows, row => "{row.id}", @columns)

  <DataTable table={@table} label="Neighborhoods" empty="There are no neighborhoods yet.">
    view buttons() {
      <button on.click={@open_form = :importing}><Icon name={icons.upload}/>"Import"</button>
      <button on.click={@open_form = :adding}><Icon name={icons.plus}/>"Add a neighborhood"</button>
    }
    view cell(row, field) {
      match field {
        "name" => <Sent row={row}/>
        "length" => "{row.length}"
        "segments" => <span class="badge is-{row.encoding.name}">
          "{row.segments} {row.encoding.label}"
        </span>
        "audience" => "{row.audience.with_commas()}"
        "cost" => "{money.show(row.cost)}"
        else => <button
          class="ghost icon small"
          aria-label="Edit {row.name}"
          on.click={@open_form = :editing(session.places[row.position])}
        >
          <Icon name={icons.pencil}/>
        </button>
      }
    }
  </DataTable>
  match @open_form {
    :closed => {}
    :importing => <ImportForm on.close={@open_form = :closed}/>
    :adding => <PlaceForm key="new" place={none} on.close={@open_form = :closed}/>
    :editing(place) => <PlaceForm key={place.id} place={place} on.close={@open_form = :closed}/>
  }
}

view Sent(row: Row) {
  mailing = session.campaign.mailings.get(row.position) else return

  <div class="sent">
    <button
      class="link"
      aria-label="Preview {row.name}"
      on.click={
        session.preview(row.id)
        Window.scroll_into_view("preview")
      }
    >
      {row.name}
    </button>
    <p lang="pt-BR"><Marked marks={marks.as_sent(mailing.version, session.choice)}/></p>
  </div>
}
