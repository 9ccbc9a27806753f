// Cuts a list into rows of cells. All that's known of separators and quotation marks is here.
//
// The CSV reader takes two stray quotation marks for quotes round all that's between them, which
// would lose the neighborhoods there. So a ditto mark refuses the list before any row is judged,
// and other marks that have run cells together are a flaw of their row.
import csv
import unicode
import ./headings { key_of }
import ./refusal { Refusal }

// `number` is the one that a spreadsheet shows beside the row. A `flaw` is a sign that it wasn't
// cut into the cells that were meant.
pub data Row { number: Int, cells: List<Text>, flaw: Text? = none }

// It has no blank rows.
pub data Sheet { headings: Row, rows: List<Row> }

// Returns the cell trimmed and on one line. It's empty if the row has no such column.
pub fn Row.cell(self, at: Size?) -> Text {
  text = @cells.get(at else return "") else return ""
  unicode.trim(text).lines().join(" ")
}

const runs_together = "has a quotation mark that runs its cells together"

// Takes CSV, or cells that were copied from a spreadsheet. A first row that has one of the
// `expected` headings shows that the separator was guessed right.
pub fn read(text: Str, expected: [Text]) -> Sheet {
  separator = csv.guess_separator(text)
  refuse_ditto_marks(text, separator)
  var rows = read_rows(text, separator)
  if rows.size < 2 {
    fail Refusal { reason: "There has to be a row of headings, and a neighborhood below it." }
  }

  // A ditto mark can spoil the guess, and so hide itself.
  if not rows[0].cells.any(heading => expected.has(key_of(heading))) {
    refuse_ditto_marks(text, csv.guess_separator(text.replace(`"`, "")))
  }

  spaced = if separator == ',' { rows_with_spaced_commas(text, rows) } else { Set<Int>() }
  headings = rows.remove(0)
  for edit row in rows { row.flaw = flaw_of(row, headings, separator, spaced) }
  Sheet { headings, rows }
}

fn read_rows(text: Str, separator: csv.Separator) -> List<Row> {
  repaired = csv.repair(text, separator, csv.Leniency { quotes: :allow_bare })
  var reader = csv.reader(repaired, separator), rows = List<Row>()
  loop {
    has_row = reader.next() catch e {
      fail Refusal { reason: "Line {e.line} can't be read. Check its quotation marks." }
    }

    if not has_row { return rows }
    if reader.row.any(each => not each.is_blank()) {
      rows.push(Row { number: reader.row_number, cells: reader.row })
    }
  }
}

// `spaced` has the numbers of the rows that have a comma and then a space outside quotes.
fn flaw_of(row: Row, headings: Row, separator: csv.Separator, spaced: Set<Int>) -> Text? {
  // Copied cells aren't escaped, so a tab can only be in one that stray marks have made.
  if separator == '\t' and row.cells.any(each => each.has('\t')) { return runs_together }
  if row.cells.size > headings.cells.size {
    return "has more cells than there are headings. Put quotes round a cell that has a comma"
  }

  // Where the headings have no space after a comma, one that has is likely part of an address.
  if spaced.has(row.number) and not spaced.has(headings.number) {
    return "has a comma and then a space. Put quotes round the cell that has the comma"
  }

  none
}

// The reader doesn't say what was in quotes, so this doubles each comma that has a space after it,
// and sees which rows gain a cell.
fn rows_with_spaced_commas(text: Str, rows: [Row]) -> Set<Int> {
  doubled = read_rows(text.replace(", ", ",, ").replace(",\u{a0}", ",,\u{a0}"), ',')
  var spaced = Set<Int>()
  for i, row in rows {
    if doubled[i].cells.size > row.cells.size { spaced.add(row.number) }
  }

  spaced
}

// Fails at the first cell that's just a quotation mark. The reader doesn't say what was in
// quotes, so this goes through the text by itself.
fn refuse_ditto_marks(text: Str, separator: csv.Separator) {
  lines = text.replace("\r\r\n", "\n").replace("\r\n", "\n").replace("\r", "\n") + "\n"
  var rest = lines.trim_prefix("\u{feff}"), number = 1
  loop {
    if unicode.trim(rest[..cell_end(rest, separator) else return]) == `"` {
      fail in_row(number, runs_together)
    }

    // A doubled mark closes the quotes and opens them again.
    while rest.strip_prefix(`"`) is some(quoted) { rest = quoted.cut('"').1 else return }
    next = cell_end(rest, separator) else return
    if rest[next] == '\n' { number += 1 }
    rest = rest[next + 1..]
  }
}

fn cell_end(text: Str, separator: csv.Separator) -> Size? {
  text.bytes.find_where(byte => byte == separator or byte == '\n')
}

pub fn in_row(number: Int, problem: Str) -> Refusal {
  Refusal { reason: "Row {number} {problem}." }
}
