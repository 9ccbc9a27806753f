// What the page tests share.
import csv
import json
import test_tabs { BrowserTab, css, open_tab, wait }
import ./accents { Accent }
import ./changes { Abbreviation, Policy }
import ./draft { Draft }
import ./fixtures { padded }
import ./neighborhood { Neighborhood }

// A town whose bill is easy to work out by hand. The message adds 11 characters to an address, so
// the versions have 100, 164 and 80. As written they're all Unicode, and take 2, 3 and 2 segments.
// That's 2,660 in all, or R$ 266.00.
pub fn town() -> Draft {
  Draft {
    message: `Vacinação: {address}`,
    places: [
      Neighborhood {
        id: 0,
        name: "Centro",
        clinic: "UBS 1",
        address: padded("Rua", 89),
        audience: 1000,
      },
      Neighborhood {
        id: 1,
        name: "Lago",
        clinic: "UBS 2",
        address: padded("Avenida Goiás", 153),
        audience: 200,
      },
      Neighborhood {
        id: 2,
        name: "Porto Sul",
        clinic: "",
        address: padded("São João Pará", 69),
        audience: 30,
      },
    ],
    policy: Policy {
      abbreviations: [
        Abbreviation { long: "Avenida", short: "Av." },
        Abbreviation { long: "Rua", short: "Rª" },
      ],
      accents: Accent.all,
      protected: ["São João"],
    },
    price: 0.1,
  }
}

pub fn open_with(draft: Draft) -> BrowserTab {
  tab = open_tab("/")
  tab.store(:local, "draft", json.encode(draft))
  tab
}

// Opens the town at its list of neighborhoods.
pub fn open_places() -> BrowserTab {
  tab = open_with(town())
  tab.click("Neighborhoods")
  tab
}

pub fn saved(tab: BrowserTab) -> Draft { json.decode<Draft>(tab.stored(:local, "draft") else "") }

pub fn total(tab: BrowserTab) -> Text { tab.texts(css(".total strong")).join("") }

// Returns each row of the table that's showing, as its cells that have text.
pub fn table_rows(tab: BrowserTab) -> List<Text> {
  List.filled_by(tab.count(css("tbody tr")), i => {
    tab.texts(css("tbody tr:nth-child({i + 1}) > *"))
      .filter(cell => not cell.is_empty())
      .join(" | ")
  })
}

pub fn add_field(tab: BrowserTab, name: Str, usual: Str = "") {
  tab.click("Fields")
  tab.click("Add a field")
  tab.type("Name", name)
  tab.type("Usual value", usual)
  tab.click("Save")
}

pub fn open_field_form(tab: BrowserTab, name: Str) {
  tab.click("Fields")
  tab.click("Edit \{{name}}")
}

pub fn rename_field(tab: BrowserTab, name: Str, new_name: Str) {
  open_field_form(tab, name)
  tab.type("Name", new_name)
  tab.click("Save")
}

pub fn switch_protection(tab: BrowserTab, name: Str) {
  tab.click("Fields")
  tab.click("Protect \{{name}}")
}

pub fn switch_optional(tab: BrowserTab, name: Str) {
  tab.click("Fields")
  tab.click("Make \{{name}} optional")
}

// The Rules tab has to be open.
pub fn approve(tab: BrowserTab, long: Str, short: Str) {
  tab.type("Full form", long)
  tab.type("Short form", short)
  tab.click("Approve")
}

pub fn open_place_form(tab: BrowserTab, name: Str) {
  tab.click("Neighborhoods")
  tab.click("Edit {name}")
}

pub fn open_import_form(tab: BrowserTab) {
  tab.click("Neighborhoods")
  tab.click("Import")
}

pub fn submit_list(tab: BrowserTab, text: Str) {
  tab.type("Rows to import", text)
  tab.click("Replace the list")
}

pub fn import_list(tab: BrowserTab, text: Str) {
  open_import_form(tab)
  submit_list(tab, text)
}

pub fn notice_lines(tab: BrowserTab) -> List<Text> { tab.texts(css(".imported p")) }

pub fn sent_texts(tab: BrowserTab) -> List<Text> {
  tab.click("Neighborhoods")
  tab.texts(css(".sent p"))
}

pub fn export_file(tab: BrowserTab) -> Text {
  // A browser begins only ten downloads in 1.2 s, and the rest wait.
  wait(200ms)
  earlier = tab.downloads().size
  tab.click("Export messages")
  tab.downloads()[earlier].text()
}

// Returns the export's cells, less its headings.
pub fn exported_rows(tab: BrowserTab) -> List<List<Text>> { csv.rows(export_file(tab), ',')[1..] }

// Returns the message, encoding and segments that are exported for each neighborhood.
pub fn exported(tab: BrowserTab) -> List<List<Text>> {
  exported_rows(tab).map(cells => [cells[4], cells[5], cells[6]])
}
