// Reads neighborhoods from a spreadsheet.
import ./field { Fields, max_own_fields, read_name }
import ./headings {
  address_headings, audience_headings, clinic_headings, key_of, known_headings, name_headings,
}
import ./import_summary { Summary }
import ./neighborhood { Audience, Neighborhood }
import ./refusal { Refusal }
import ./sheet { Row, Sheet, in_row }
import ./tokens { Phrase }

// `fields` has those that there were, and then the new ones.
pub data Imported { places: List<Neighborhood>, fields: Fields, summary: Summary }

// One bad row refuses the whole list, since skipping it would leave a neighborhood untold.
pub fn read_list(text: Str, first_id: Int, had: Fields) -> Imported {
  list = sheet.read(text, name_headings)
  var fields = copy had
  columns = find_columns(list.headings.cells, edit fields)
  var places = List<Neighborhood>()
  for i, row in list.rows { places.push(read_place(row, columns, first_id + i)) }
  summary = summarize(list, columns, had, fields)
  Imported { places, fields, summary }
}

// Where each value is in a row. `own` goes by the ids of the writer's fields.
data Columns { name: Size, audience: Size, clinic: Size?, address: Size?, own: Map<Int, Size> }

fn find_columns(headings: [Text], edit fields: Fields) -> Columns {
  Columns {
    name: find_column(headings, name_headings) else fail missing("neighborhood"),
    audience: find_column(headings, audience_headings) else fail missing("phones"),
    clinic: find_column(headings, clinic_headings),
    address: find_column(headings, address_headings),
    own: find_own_columns(headings, edit fields),
  }
}

// Two columns that fit are refused, since the wrong one would give a wrong bill with no sign of it.
fn find_column(headings: [Text], wanted: [Text]) -> Size? {
  fitting = headings.filter(heading => wanted.has(key_of(heading)))
  if fitting is [first, second, ..] { fail both(first, second, wanted[0]) }
  headings.find(try fitting.first())
}

// Returns the column for each of the writer's fields that has one, by the field's id. A heading
// that matches none becomes a field, if it can be a name.
fn find_own_columns(headings: [Text], edit fields: Fields) -> Map<Int, Size> {
  var columns = Map<Int, Size>()
  for at, heading in headings {
    field = fields.named(heading) else {
      name = read_name(heading) catch _ { continue }
      fields.add(name) catch _ {
        fail Refusal {
          reason: "With “{name}”, you'd have more than {max_own_fields} fields. Remove a column, or a field.",
        }
      }
    }

    :own(id) = field.source else continue
    if columns.get(id) is some(first) { fail both(headings[first], heading, field.name) }
    columns[id] = at
  }

  columns
}

fn missing(heading: Str) -> Refusal {
  Refusal { reason: "The first row needs a “{heading}” heading." }
}

fn both(first: Str, second: Str, column: Str) -> Refusal {
  Refusal {
    reason: "“{first}” and “{second}” could both be the “{column}” column. Rename one of them.",
  }
}

fn read_place(row: Row, columns: Columns, id: Int) -> Neighborhood {
  if row.flaw is some(flaw) { fail in_row(row.number, flaw) }
  name = row.cell(columns.name)
  if name.is_empty() { fail in_row(row.number, "has no neighborhood") }
  if is_total(name) {
    fail in_row(row.number, "is “{name}”, which would bill the same phones twice. Remove it")
  }

  audience = read_audience(row.cell(columns.audience))
    else fail in_row(row.number, "needs a whole number of phones for {name}")
  (clinic, address) = (row.cell(columns.clinic), row.cell(columns.address))
  var values = Map<Int, Text>()
  for field_id, at in columns.own {
    value = row.cell(at)
    if not value.is_blank() { values[field_id] = value }
  }

  Neighborhood { id, name, clinic, address, audience, values }
}

fn is_total(name: Str) -> Bool {
  Phrase(name.trim_suffix(":")).keys.join("") is "total" | "subtotal" | "total geral"
}

// Thousands may be marked in the Brazilian way or the English one, as in 12.400 and 12,400.
fn read_audience(text: Str) -> Audience? {
  groups = text.split(if text.has('.') { '.' } else { ',' }).list()
  if groups.size > 1
      and not (1 <= groups[0].size <= 3 and groups[1..].all(group => group.size == 3)) {
    return none
  }

  Audience.of(try groups.join("").parse_digits(10))
}

fn summarize(list: Sheet, columns: Columns, had: Fields, fields: Fields) -> Summary {
  var left_out = List<(Int, Text)>()
  for at, heading in list.headings.cells {
    is_kept = known_headings.has(key_of(heading)) or columns.own.any((_, other) => other == at)
    if not is_kept and list.rows.any(row => not row.cell(at).is_blank()) {
      left_out.push((at + 1, list.headings.cell(at)))
    }
  }

  added = fields.own()[had.own().size..].map(field => field.name)
  absent = had.own()
    .filter(field => field.source is :own(id) and not columns.own.has(id))
    .map(field => field.name)
  Summary { added, absent, left_out }
}
