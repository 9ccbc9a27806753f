// What the tests of import and export share.
import ./field { Fields }
import ./importing { Imported, read_list }
import ./neighborhood { Neighborhood }

pub fn read_places(text: Str, first_id: Int) -> List<Neighborhood> {
  read_list(text, first_id, Fields()).places
}

// Returns why the list is refused, or "" if it's taken.
pub fn refusal_of(text: Str) -> Text {
  _ = read_places(text, 0) catch e { return e.reason }
  ""
}

// Returns what's filled in for the writer's fields, a line for each neighborhood.
pub fn own_values(imported: Imported) -> List<Text> {
  imported.places.map(place => {
    imported.fields.own().map(field => "{field.name}={field.value(place)}").join("|")
  })
}

pub const awkward_cells: List<Text> = [
  "UBS",
  "",
  "Rua 1, 20",
  "A; B",
  `Sala 5"`,
  `"`,
  `"Seu Zé`,
  `"Lima"`,
  `"A" B`,
]
