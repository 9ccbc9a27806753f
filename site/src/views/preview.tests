import test_tabs { BrowserTab, css, open_tab }
import ../fixtures { padded }
import ../visits { open_with, town }

with test_tabs

test "the phone shows a filled-in version, its parts and its cost" {
  tab = open_with(town())
  tab.type("Neighborhood to preview", "Lago")
  expect tab.texts(css(".bubble")) == [padded("Vacinação: Avenida Goiás", 164)]
  expect tab.texts(css(".bubble .tone-costly")) == ["çã", "á"]
  expect tab.is_visible("3 segments") and tab.is_visible("Unicode, length 164")
  expect tab.texts(css(".parts li")) == ["67 of 67", "67 of 67", "30 of 67"]
  expect tab.texts(css(".reasons li")) == [
    "It needs Unicode for ç ã á.",
    "Each part loses 3 of its 70 to the header that joins them.",
    "Cut 30 characters to save a segment.",
  ]
  expect tab.texts(css(".sum > *")) == ["3 × 200 phones", "R$ 60.00"]
}

test "the arrows go round the neighborhoods" {
  tab = open_with(town())
  tab.click("Previous neighborhood")
  expect tab.texts(css(".sum > *")) == ["2 × 30 phones", "R$ 6.00"]
  expect tab.is_visible("A link or a protected word keeps ã.")
  tab.click("Next neighborhood")
  expect tab.texts(css(".sum > *")) == ["2 × 1,000 phones", "R$ 200.00"]
}

test "cutting what the page says to cut saves a segment" {
  tab = open_with(town())
  tab.type("Message", "x".repeat(161))
  expect tab.texts(css(".parts li")) == ["153 of 153", "8 of 153"]
  expect tab.is_visible("Cut 1 character to save a segment.")
  tab.type("Message", "x".repeat(160))
  expect tab.texts(css(".parts li")) == ["160 of 160"]
}

test "an invisible costly character is named" {
  tab = open_with(town())
  tab.type("Message", "8h\u{a0}hoje\u{200b}")
  expect tab.texts(css(".reasons li"))
    == ["It needs Unicode for U+00A0 U+200B.", "There's room for 62 more characters."]
}

const saves_nothing = "It's sent as written, since the changes that are on would save nothing here."

test "the phone says why it's sent as written, just where changes that are on would fit" {
  tab = open_tab("/")
  tab.type("Neighborhood to preview", "São João")
  expect tab.count(css(".unchanged")) == 0
  tab.click("Apply the suggestion")
  for name in ["São João", "Maracanã"] {
    tab.type("Neighborhood to preview", name)
    expect tab.texts(css(".unchanged")) == [saves_nothing] and tab.is_visible("3 segments")
    expect tab.texts(css(".bubble"))[0].starts_with("Sábado é dia de vacinação no bairro {name}!")
  }

  tab.type("Neighborhood to preview", "Centro")
  expect tab.count(css(".unchanged")) == 0
  tab.type("Message", `Hoje: {clinic}`)
  expect tab.texts(css(".unchanged")) == [saves_nothing]
  tab.type("Neighborhood to preview", "Vila Nova")
  expect tab.count(css(".unchanged")) == 0
}

test "the phone says if the changes would add a segment" {
  tab = open_tab("/")
  tab.type("Message", padded("Professora", 111))
  tab.click("Professora → Profª")
  expect tab.texts(css(".bubble")) == [padded("Professora", 111)]
  expect tab.is_visible("1 segment") and tab.is_visible("Basic, length 111")
  expect tab.texts(css(".unchanged")) == ["{saves_nothing} They'd make it 2 segments."]
}

// Returns how many of a Unicode segment's 70 places a piece of the last bar covers.
fn drawn(tab: BrowserTab, piece: Str) -> F64 {
  whole = tab.bounding_box(css(".parts li:last-child .meter")).width
  (tab.bounding_box(css(".parts li:last-child .{piece}")).width / whole * 70.0).round()
}

test "a part's bar is drawn to scale, with a header only if there are several parts" {
  tab = open_with(town())
  expect drawn(tab, "lost") == 3.0 and drawn(tab, "used") == 33.0
  tab.type("Message", padded("Olá", 70))
  expect drawn(tab, "used") == 70.0
}
