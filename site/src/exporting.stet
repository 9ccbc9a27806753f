// Writes the finished messages as a CSV file.
import csv
import ./campaign { Mailing }
import ./field { Field, Fields, max_own_fields }
import ./headings { message_headings }
import ./money { Price }
import ./neighborhood { Neighborhood }
import ./report { Row }
import ./template

// Every export has these columns, and then one for each of the writer's own fields.
const standard_width = message_headings.size

// This is for a sending service, so a message isn't escaped as it would be for a spreadsheet. That
// would change both its text and its length.
pub fn write_messages(mailings: [Mailing], fields: Fields, choice: [Bool], price: Price) -> Text {
  // Read as CSV, the file has the headings and then just the report's rows, which add up to the
  // total.
  spec rows = report.rows(mailings, choice, price)
  claim csv.rows(result, ',') returns read
    and read.size == rows.size + 1
    and read[0] == message_headings + fields.own().map(field => field.name)
    and every i, row in rows {
      are_cells_of(read[i + 1], row, mailings[i].place, fields.own())
    }

  var table: List<List<Text>> = [message_headings + fields.own().map(field => field.name)]
  for row in report.rows(mailings, choice, price) {
    table.push(cells_of(row, mailings[row.position].place, fields.own()))
  }

  write_table(table)
}

fn cells_of(row: Row, place: Neighborhood, own: [Field]) -> List<Text> {
  claim are_cells_of(result, row, place, own)

  encoding = if row.encoding == :basic { "GSM-7" } else { "UCS-2" }
  cells: List<Text> = [
    place.name,
    place.clinic,
    place.address,
    "{place.audience}",
    row.text,
    encoding,
    "{row.segments}",
    "{row.cost}",
  ]
  cells + own.map(field => field.value(place))
}

spec fn are_cells_of(cells: [Text], row: Row, place: Neighborhood, own: [Field]) -> Bool {
  cells.size == standard_width + own.size
    and cells[0] == place.name
    and cells[1] == place.clinic
    and cells[2] == place.address
    and parsed_int(cells[3]) == place.audience
    and cells[4] == row.text
    and cells[5] == (if row.encoding == :unicode { "UCS-2" } else { "GSM-7" })
    and parsed_int(cells[6]) == row.segments
    and cells[7] == "{row.cost}"
    and every at, field in own {
      cells[standard_width + at] == template.value_for(field, place)
    }
}

fn write_table(table: [List<Text>]) -> Text {
  proved require every row in table {
    standard_width <= row.size <= standard_width + max_own_fields
  }

  claim csv.rows(result, ',') == table

  var out = csv.Writer.for_programs(',')
  for at, row in table {
    invariant csv.is_written_table(out.pending_text(), table[..at], ',', false)

    spec before = out.pending_text()
    out.write_row(row)
    proof csv.written_table_grows(out.pending_text(), before, table, at, out)
  }

  proof csv.written_table_reads_back(out.pending_text(), table, ',', false)

  // Without the byte order mark, Excel would garble the accents.
  "\u{feff}{out.take_text()}"
}
