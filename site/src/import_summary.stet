// What an import did to the fields and which values it dropped, and the notice that says so.
import ./prose { listed }

pub data Summary {
  added: List<Text>,            // The names of the new fields.
  absent: List<Text>,           // The names of the writer's fields that had no column.
  left_out: List<(Int, Text)>,  // The number and heading of each column whose values were dropped.
}

pub fn Summary.lines(self) -> List<Text> {
  var found = List<Text>()
  if listed(@added.map(quoted)) is some(names) { found.push("Added {names} to your fields.") }

  if listed(@absent.map(quoted)) is some(names) { found.push("{names} had no column.") }
  columns = @left_out.map(((number, heading)) => if heading.is_blank() {
    "column {number}"
  } else {
    quoted(heading)
  })

  if listed(columns) is some(names) {
    found.push("Left out {names}, since a field can't be named that way.")
  }

  found
}

fn quoted(name: Text) -> Text { "“{name}”" }
