// Reads neighborhoods from a spreadsheet.
import csv
import unicode
import ./field { Fields, max_own_fields, read_name }
import ./headings {
  address_headings, audience_headings, clinic_headings, key_of, known_headings, name_headings,
}
import ./neighborhood { Audience, Neighborhood }
import ./refusal { Refusal }
import ./tokens { Phrase }

// `fields` has those that there were, and then the new ones. `absent` names the writer's fields
// that had no column, and `left_out` has the number and heading of each column whose values were
// dropped.
pub data Imported {
  places: List<Neighborhood>,
  fields: Fields,
  added: List<Text>,
  absent: List<Text>,
  left_out: List<(Int, Text)>,
}

const runs_together = "has a quotation mark that runs its cells together"

// Takes CSV, or cells that were copied from a spreadsheet. One bad row refuses the whole list,
// since skipping it would leave a neighborhood untold.
pub fn read_list(text: Str, first_id: Int, had: Fields) -> Imported {
  separator = csv.guess_separator(text)
  refuse_ditto_marks(text, separator)
  rows = read_rows(text, separator)
  if rows.size < 2 {
    fail Refusal { reason: "There has to be a row of headings, and a neighborhood below it." }
  }

  (headings_number, headings) = rows[0]
  name_at = find_column(headings, name_headings) else {
    // A ditto mark can spoil the guess, and then it isn't the heading that's at fault.
    refuse_ditto_marks(text, csv.guess_separator(text.replace(`"`, "")))
    fail missing("neighborhood")
  }

  audience_at = find_column(headings, audience_headings) else fail missing("phones")
  clinic_at = find_column(headings, clinic_headings)
  address_at = find_column(headings, address_headings)
  var fields = copy had
  own_at = find_own_columns(headings, edit fields)
  spaced = if separator == ',' { rows_with_spaced_commas(text, rows) } else { Set<Int>() }
  var places = List<Neighborhood>()
  for i, (number, row) in rows[1..] {
    // Copied cells aren't escaped, so two stray marks read as quotes round all that's between them.
    if separator == '\t' and row.any(each => each.has('\t')) { fail in_row(number, runs_together) }

    if row.size > headings.size {
      fail in_row(
        number,
        "has more cells than there are headings. Put quotes round a cell that has a comma",
      )
    }

    // Where the headings have no space after a comma, one that has is likely part of an address.
    if spaced.has(number) and not spaced.has(headings_number) {
      fail in_row(
        number,
        "has a comma and then a space. Put quotes round the cell that has the comma",
      )
    }

    name = cell(row, name_at)
    if name.is_empty() { fail in_row(number, "has no neighborhood") }
    if is_total(name) {
      fail in_row(number, "is “{name}”, which would bill the same phones twice. Remove it")
    }

    audience = read_audience(cell(row, audience_at))
      else fail in_row(number, "needs a whole number of phones for {name}")
    clinic = cell(row, clinic_at)
    address = cell(row, address_at)
    var values = Map<Int, Text>()
    for id, at in own_at {
      value = cell(row, at)
      if not value.is_blank() { values[id] = value }
    }

    places.push(Neighborhood { id: first_id + i, name, clinic, address, audience, values })
  }

  var left_out = List<(Int, Text)>()
  for at, heading in headings {
    is_kept = known_headings.has(key_of(heading)) or own_at.any((_, other) => other == at)
    if not is_kept and rows[1..].any(((_, row)) => not cell(row, at).is_blank()) {
      left_out.push((at + 1, cell(headings, at)))
    }
  }

  added = fields.own()[had.own().size..].map(field => field.name)
  absent = had.own()
    .filter(field => field.source is :own(id) and not own_at.has(id))
    .map(field => field.name)
  Imported { places, fields, added, absent, left_out }
}

// Returns the column for each of the writer's fields that has one, by the field's id. A heading
// that matches none becomes a field, if it can be a name.
fn find_own_columns(headings: [Text], edit fields: Fields) -> Map<Int, Size> {
  var columns = Map<Int, Size>()
  for at, heading in headings {
    field = fields.named(heading) else {
      name = read_name(heading) catch _ { continue }
      fields.add(name) catch _ {
        fail Refusal {
          reason: "With “{name}”, you'd have more than {max_own_fields} fields. Remove a column, or a field.",
        }
      }
    }

    :own(id) = field.source else continue
    if columns.get(id) is some(first) { fail both(headings[first], heading, field.name) }
    columns[id] = at
  }

  columns
}

// Returns the rows that aren't blank, each with the number that a spreadsheet shows beside it.
fn read_rows(text: Str, separator: csv.Separator) -> List<(Int, List<Text>)> {
  repaired = csv.repair(text, separator, csv.Leniency { quotes: :allow_bare })
  var reader = csv.reader(repaired, separator), rows = List<(Int, List<Text>)>()
  loop {
    has_row = reader.next() catch e {
      fail Refusal { reason: "Line {e.line} can't be read. Check its quotation marks." }
    }

    if not has_row { return rows }
    if reader.row.any(each => not each.is_blank()) { rows.push((reader.row_number, reader.row)) }
  }
}

// Fails at the first cell that's just a quotation mark. The reader would take two of those for
// quotes round all that's between them, and it doesn't say what was in quotes.
fn refuse_ditto_marks(text: Str, separator: csv.Separator) {
  lines = text.replace("\r\r\n", "\n").replace("\r\n", "\n").replace("\r", "\n") + "\n"
  var rest = lines.trim_prefix("\u{feff}"), number = 1
  loop {
    if unicode.trim(rest[..cell_end(rest, separator) else return]) == `"` {
      fail in_row(number, runs_together)
    }

    // A doubled mark closes the quotes and opens them again.
    while rest.strip_prefix(`"`) is some(quoted) { rest = quoted.cut('"').1 else return }
    next = cell_end(rest, separator) else return
    if rest[next] == '\n' { number += 1 }
    rest = rest[next + 1..]
  }
}

fn cell_end(text: Str, separator: csv.Separator) -> Size? {
  text.bytes.find_where(byte => byte == separator or byte == '\n')
}

// Returns the numbers of the rows that have a comma and then a space outside quotes. The reader
// doesn't say what was in quotes, so this doubles such commas, and sees which rows gain a cell.
fn rows_with_spaced_commas(text: Str, rows: [(Int, List<Text>)]) -> Set<Int> {
  doubled = read_rows(text.replace(", ", ",, ").replace(",\u{a0}", ",,\u{a0}"), ',')
  var spaced = Set<Int>()
  for i, (number, row) in rows {
    if doubled[i].1.size > row.size { spaced.add(number) }
  }

  spaced
}

// Two columns that fit are refused, since the wrong one would give a wrong bill with no sign of it.
fn find_column(headings: [Text], wanted: [Text]) -> Size? {
  fitting = headings.filter(heading => wanted.has(key_of(heading)))
  if fitting is [first, second, ..] { fail both(first, second, wanted[0]) }
  headings.find(try fitting.first())
}

fn cell(row: [Text], at: Size?) -> Text {
  text = row.get(at else return "") else return ""
  unicode.trim(text).lines().join(" ")
}

fn is_total(name: Str) -> Bool {
  Phrase(name.trim_suffix(":")).keys.join("") is "total" | "subtotal" | "total geral"
}

// Thousands may be marked in the Brazilian way or the English one, as in 12.400 and 12,400.
fn read_audience(text: Str) -> Audience? {
  groups = text.split(if text.has('.') { '.' } else { ',' }).list()
  if groups.size > 1
      and not (1 <= groups[0].size <= 3 and groups[1..].all(group => group.size == 3)) {
    return none
  }

  Audience.of(try groups.join("").parse_digits(10))
}

fn missing(heading: Str) -> Refusal {
  Refusal { reason: "The first row needs a “{heading}” heading." }
}

fn both(first: Str, second: Str, column: Str) -> Refusal {
  Refusal {
    reason: "“{first}” and “{second}” could both be the “{column}” column. Rename one of them.",
  }
}

fn in_row(number: Int, problem: Str) -> Refusal { Refusal { reason: "Row {number} {problem}." } }
