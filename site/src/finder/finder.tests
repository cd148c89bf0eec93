import test_tabs { BrowserTab, becomes_true, css, wait }
import ../helpers { filled, listed, open_with, places_in, reasons, save_elsewhere }
import ../inventory/store { Saved }
import ../rules/cabinet { Cabinet }
import ../rules/examples { kits }
import ../rules/part { Package }
import ../rules/search as searches

with test_tabs

const working = "Searching your drawers…"
const one_chip = "length=2&width=1.25"

fn open_with_kits(packages: [Package], address: Str) -> BrowserTab {
  open_with(Saved { cabinet: kits(packages) }, address)
}

fn finishes(tab: BrowserTab) -> Bool { becomes_true(3s, () => not tab.is_visible(working)) }

test "two kits, and a gap that holds one part" {
  set_time_limit(120s)
  tab = open_with_kits([:chip_0603, :chip_0805], "/?wanted=&error=20&{one_chip}")
  tab.type("Value or marking", "4k7")
  expect finishes(tab) and tab.texts(css(".group-title")) == ["Single parts"]
  expect tab.texts(css(".needs li"))[0].contains("1 × 4.75 kΩ ±1%, 0603")
  tab.type("Allowed error", "1")
  expect finishes(tab) and listed(tab) == []
  expect reasons(tab)
    == ["The closest that you can get is within 2.08%.", "It can be done, but not in that space."]
}

test "one place that nothing passes, in a gap that holds one part, has no better plan" {
  set_time_limit(120s)
  tab = open_with_kits([:chip_0603], "/?wanted=150R&error=10&{one_chip}")
  tab.click("Add to repair list")
  tab.click("Add")
  tab.click("Repair list")
  expect becomes_true(3s, () => filled(tab) == "0 of 1 place filled")
  expect places_in(tab) == ["Nothing in your drawers passes."]
  expect tab.count(css(".summary .alert")) == 0
}

test "three kits, and a value whose first digits the voltage would overload" {
  set_time_limit(480s)
  tab = open_with_kits([:chip_0402, :chip_0603, :chip_0805], "/?wanted=&error=20&volts=9")
  tab.type("Value or marking", "150k")
  expect tab.is_visible(working) and finishes(tab)
  expect tab.texts(css(".needs li"))[0].contains("1 × 150 kΩ ±1%, 0402")

  tab.press_in("Value or marking", "backspace")
  expect tab.is_visible(working) and listed(tab) == []
  tab.reload()
  expect tab.value("Value or marking") == "150" and finishes(tab) and listed(tab) == []
  expect reasons(tab) == [
    "The closest that you can get is within 48.27%.",
    "You have the value, but 9 V across it would overload a part.",
  ]
}

test "a group stays open when a part is taken and a long search is made again" {
  set_time_limit(120s)
  tab = open_with_kits([:chip_0603], "/?wanted=4k75&error=1.5")
  expect finishes(tab)
  tab.click("Show more triples")
  tab.click("Take 4.75 kΩ")
  expect tab.is_visible(working) and finishes(tab) and tab.is_visible("Show fewer triples")
  expect tab.texts(css(".stock"))[0] == "24 in stock"
  tab.press_in("Value or marking", "1")
  expect finishes(tab) and tab.is_visible("Show more triples")
}

// The first three cards of each size, by a search of the test's own.
fn first_cards(tab: BrowserTab, cabinet: Cabinet) -> List<Text> {
  query = Query {
    kind: :resistor,
    value: tab.value("Value or marking"),
    error: tab.value("Allowed error"),
    volts: tab.value("Voltage across it"),
    length: "",
    width: "",
    height: "",
    parts: 3,
  }

  searches.search(query.request() else return [], cabinet, 3).map(it => formula(it.arrangement))
}

type Event = value | error | voltage | stock

fn cause(tab: BrowserTab, event: Event, edit cabinet: Cabinet) {
  match event {
    :value => tab.press_in("Value or marking", "0")
    :error => tab.press_in("Allowed error", "0")
    :voltage => tab.press_in("Voltage across it", "0")
    :stock => {
      cabinet = Cabinet.of(cabinet.drawers.values().filter(it => it.part.amount % 3 != 0))
      save_elsewhere(tab, Saved { cabinet })
    }
  }
}

test "a long search says that it's working, and shows only the cards for what's on show" {
  set_time_limit(120s)
  (first, second) = each(
    (Event.value, Event.stock),
    (Event.error, Event.value),
    (Event.voltage, Event.error),
    (Event.stock, Event.voltage),
  )
  var cabinet = kits([:chip_0603, :chip_1206])
  tab = open_with_kits([:chip_0603, :chip_1206], "/?wanted=4700&error=2&volts=2")
  expect finishes(tab) and listed(tab) == first_cards(tab, cabinet)

  // The second change comes before the first one's search is done.
  for event in [first, second] {
    cause(tab, event, edit cabinet)
    expect tab.is_visible(working) and tab.count(css(".match, .no-match, .wall .open")) == 0
  }

  expected = first_cards(tab, cabinet)
  expect becomes_true(3s, () => listed(tab) != []) and listed(tab) == expected
  wait(1s)
  expect listed(tab) == expected and not tab.is_visible(working)
}
