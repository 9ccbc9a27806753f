import browser
import uploads
import widgets/dialog
import widgets/toasts
import ../state/edits

const example = "neighborhood;clinic;address;phones\nCentro;UBS Central;Avenida Brasil, 120;48.200"

pub view ImportForm(on.close) {
  var text = ""
  var problem = ""

  // Each file gets a new box, or the browser's Undo would mix the old one's edits into its rows.
  var files_read = 0

  action open(file: File) {
    restart if running

    bytes = await Files.read_bytes(file)
    decoded = if bytes is some(found) { decode(found) } else { none }
    @text = decoded else {
      @problem = "That file couldn't be read. Save it as CSV, or paste its cells."
      return
    }

    @problem = ""
    @files_read += 1
  }

  fn replace_places() {
    count = edits.import_list(@text) catch e {
      @problem = e.reason
      return
    }

    toasts.show("Imported {count.with_noun("neighborhood", "neighborhoods")}.", kind: :success)
    on.close()
  }

  <dialog.AlertDialog aria-label="Import neighborhoods" on.close={on.close()}>
    <uploads.DropZone on.files={if value.first() is some(file) { open(file) }}>
      <form on.submit={replace_places()}>
        <h2>"Import neighborhoods"</h2>
        <p class="muted">
          "Paste cells from a spreadsheet, or choose or drop a CSV file. The headings can also be in "
          "Portuguese: bairro, posto, endereço and público. Each other column is kept as a field."
        </p>
        // Excel copies a picture along with its cells, which the drop zone would take for a file.
        <textarea
          key={@files_read}
          aria-label="Rows to import"
          wrap="off"
          placeholder={example}
          value={edit @text}
          on.input={@problem = ""}
          on.paste={event.stop_propagation()}
        ></textarea>
        if not @problem.is_empty() { <p class="danger" role="alert">{@problem}</p> }
        <footer>
          <uploads.FileButton
            accept=".csv,.tsv,.txt"
            multiple={false}
            on.files={if value.first() is some(file) { open(file) }}
          >
            "Choose a file"
          </uploads.FileButton>
          <button type="button" on.click={on.close()}>"Cancel"</button>
          <button class="primary" disabled={@text.is_blank()}>"Replace the list"</button>
        </footer>
      </form>
    </uploads.DropZone>
  </dialog.AlertDialog>
}

// Excel in Brazil saves CSV as Windows-1252. A file with a zero byte is no CSV, but likely a
// workbook.
fn decode(bytes: [u8]) -> Text? {
  if bytes.has(0) { return none }
  if bytes.utf8() is some(text) { return text }
  TextDecoder("windows-1252").decode(bytes)
}
