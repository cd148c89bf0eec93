import test_tabs { becomes_true, css, open_tab, wait }
import ../helpers {
  add_line, drawers_in, expect_tied_units, filled, hopeless, list_of, open_list, open_with,
  places_in, save_elsewhere, set_count, to_buy, to_open,
}
import ../inventory/store { Saved }
import ../planner/draft { crowded_list, thinned }

with test_tabs

const contested = "Other places use the parts it needs."

test "an early place leaves the parts that later ones need, and the plan follows the drawers" {
  tab = open_list([("68u", "+80/-20", 1), ("100u", "20", 2)])
  for _ in 0..2 {
    expect filled(tab) == "3 of 3 places filled" and to_buy(tab) == []
    expect places_in(tab) == ["22 µF ∥ 47 µF", "100 µF", "100 µF"]
    expect drawers_in(tab) == ["H3", "H4", "H5", "H5"]
    expect to_open(tab) == ["H3 1 × 22 µF", "H4 1 × 47 µF", "H5 2 × 100 µF"]
    tab.reload()
  }

  set_count(open_tab("/"), "H4, 47 µF", 0)
  expect filled(tab) == "2 of 3 places filled" and drawers_in(tab) == ["H5", "H5"]
  expect places_in(tab) == ["100 µF", "100 µF", contested]
  expect to_buy(tab) == ["1 × 100 µF ±20%, 5 V"]
}

test "a filled place shows its drawing, range, drawers, loads and polarity warnings" {
  tab = open_list([("68u", "+80/-20", 1), ("100u", "20", 2)])
  first = ".line:first-child .place"
  expect tab.texts(css("{first} .placed > text")) == ["H3 22 µF", "H4 47 µF"]
  expect tab.texts(css("{first} .range")) == ["55.2 µF to 82.8 µF"]
  expect tab.texts(css("{first} .needs strong")) == ["1 × 22 µF", "1 × 47 µF"]
  expect tab.texts(css("{first} .needs small")) == [
    "Bears up to 5 V of its 10 V",
    "Bears up to 5 V of its 10 V",
    "Mind its polarity: the stripe marks the minus side.",
  ]
  expect_tied_units(tab, "{first} .details")
  expect_tied_units(tab, ".to-open")
}

test "a line's places may differ" {
  tab = open_list([(each("4k7", "472"), "2", 3)])
  tab.visit("/?parts=1")
  add_line(tab, "6k8", "1")
  tab.click("Repair list")
  expect filled(tab) == "4 of 4 places filled"
  row = "1 kΩ + 1.5 kΩ + 2.2 kΩ"
  expect places_in(tab) == ["6.8 kΩ ∥ 15 kΩ", row, row, "6.8 kΩ"]
  expect drawers_in(tab) == ["C5", "D1", "B4", "B5", "B6", "B4", "B5", "B6", "C5"]
}

test "an empty place says why, and is under “To buy”" {
  tab = open_list([("330u", "+80/-20", 1), ("470u", "20", 1), ("680u", "20", 1)])
  expect filled(tab) == "1 of 3 places filled" and drawers_in(tab) == ["H6"]
  expect places_in(tab) == ["470 µF", contested, hopeless]
  expect to_buy(tab) == ["1 × 470 µF ±20%, 5 V", "1 × 680 µF ±20%, 5 V"]
}

test "sixteen places get a settled plan, which is easy to scan on a phone" {
  set_time_limit(120s)
  lines = [
    ("33u", 1), ("100u", 3), ("10u", 4), ("4u7", 1), ("68u", 1), ("470n", 2), ("22u", 1),
    ("47u", 2), ("680u", 1),
  ]
  tab = open_list(lines.map(((value, places)) => (value, "+80/-20", places)))
  expect filled(tab) == "14 of 16 places filled" and tab.count(css(".summary .alert")) == 0
  expect to_open(tab) == [
    "G6 2 × 220 nF", "H1 2 × 1 µF", "H2 6 × 10 µF", "H3 4 × 22 µF", "H4 3 × 47 µF", "H5 2 × 100 µF",
  ]
  expect places_in(tab)[0] == "22 µF ∥ 22 µF"
  expect to_buy(tab) == ["1 × 100 µF +80/−20%, 5 V", "1 × 680 µF +80/−20%, 5 V"]

  tab.resize(360, 740)
  expect not tab.overflows_horizontally(css("html"))
  expect tab.bounding_boxes(css(".place")).sum(box => box.height) < 3.0 * 740.0
}

test "forty places are filled from one drawer, until a part is taken from the search" {
  set_time_limit(120s)
  tab = open_list([("10k", "1", 40)])
  expect filled(tab) == "40 of 40 places filled" and to_open(tab) == ["C6 40 × 10 kΩ"]
  tab.click("Find a value")
  tab.click("Take 10 kΩ")
  tab.click("Repair list")
  expect filled(tab) == "40 of 40 places filled" and tab.count(css(".summary .alert")) == 0
  expect to_open(tab) == ["B6 1 × 2.2 kΩ", "C6 39 × 10 kΩ", "E3 2 × 3.9 kΩ"]
  expect places_in(tab)[38..] == ["10 kΩ", "2.2 kΩ + 3.9 kΩ + 3.9 kΩ"]
}

const waiting = "Working out the plan…"
const doubt = "A better plan may exist."

// Forty places that between them could use up nearly every resistor.
fn crowded(seed: Int) -> Saved {
  Saved { cabinet: thinned(3), repair: list_of(crowded_list(seed, :resistor, 40)) }
}

test "a hard list is planned in the background, and no old plan is offered meanwhile" {
  set_time_limit(120s)
  tab = open_with(crowded(3), "/?show=repair")
  expect becomes_true(10s, () => filled(tab) != waiting)
  first = places_in(tab)
  expect first.size == 40 and not tab.has_text(css(".summary"), doubt)

  save_elsewhere(tab, crowded(8))
  expect filled(tab) == waiting and places_in(tab) == [] and not tab.is_visible("Take all")
  expect tab.count(css(".line")) == 40

  // It's changed back before that one is done.
  save_elsewhere(tab, crowded(3))
  wait(1s)
  expect places_in(tab) == first and tab.is_enabled("Take all")
}

test "a hard list is planned again when a line's limits change" {
  set_time_limit(120s)
  tab = open_with(crowded(3), "/?show=repair")
  expect becomes_true(10s, () => filled(tab) != waiting) and places_in(tab)[0] != hopeless
  tab.click("Edit line 1")
  tab.type("Height", "0.1")
  tab.click("Save")
  expect becomes_true(10s, () => filled(tab) != waiting) and places_in(tab)[0] == hopeless
}

test "a list that's too hard to settle says so, and gets the same plan each time" {
  set_time_limit(120s)
  tab = open_with(crowded(0), "/?show=repair")
  expect becomes_true(10s, () => tab.has_text(css(".summary"), doubt))
  (count, first) = (filled(tab), places_in(tab))
  tab.reload()
  expect becomes_true(10s, () => filled(tab) == count) and places_in(tab) == first

  // The leftovers can't fill any more, so there's nothing to take a second time.
  tab.click("Take all")
  expect becomes_true(10s, () => filled(tab) == count) and tab.is_disabled("Take all")
}
