import test_tabs { BrowserTab, css }
import ../visits { open_with, town }

with test_tabs

// Returns how many floors of a kind each building has.
fn count_floors(tab: BrowserTab, kind: Str) -> List<Int> {
  List.filled_by(3, i => tab.count(css(".building:nth-child({i + 1}) .{kind}")))
}

test "the floors show what's paid for, what could be saved and what has been" {
  tab = open_with(town())
  expect count_floors(tab, "paid") == [1, 1, 2] and count_floors(tab, "avoidable") == [1, 2, 0]
  expect tab.count(css(".building.is-unicode")) == 3
  tab.click("Apply the suggestion")
  expect count_floors(tab, "paid") == [1, 1, 2] and count_floors(tab, "saved") == [1, 2, 0]
  expect tab.count(css(".building.is-unicode")) == 1
}

test "buildings are drawn to one scale, and a click previews one" {
  tab = open_with(town())
  centro = tab.bounding_box("Centro: 2 × 1,000 = R$ 200.00")
  lago = tab.bounding_box("Lago: 3 × 200 = R$ 60.00")
  expect (centro.width / lago.width - 5.0).abs() < 0.01
  low = tab.bounding_box(css(".building:nth-child(1) .paid"))
  tall = tab.bounding_box(css(".building:nth-child(2) .paid"))
  expect (low.height - tall.height).abs() < 0.1
  tab.click("Lago: 3 × 200 = R$ 60.00")
  expect tab.is_visible("3 × 200 phones")
}
