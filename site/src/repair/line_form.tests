import test_tabs { BrowserTab, css, open_tab }
import ../helpers {
  add_line, change_unheard, details, drawers_in, fill, filled, headings, hopeless, open_list,
  places_in, set_count, stock_of, stored, to_buy, to_open,
}

with test_tabs

const changed = "has changed since you opened it"
const limit_fields: List<Text> = ["Allowed error", "Voltage across it", "Length", "Width", "Height"]

// Opens a line, types these into its fields, and presses Save.
fn change(tab: BrowserTab, line: Int, fields: [(Str, Str)]) {
  tab.click("Edit line {line}")
  fill(tab, fields)
  tab.click("Save")
}

fn loads(tab: BrowserTab) -> List<Text> { tab.texts(css(".place .load")) }

fn warnings(tab: BrowserTab) -> List<Text> { tab.texts(css(".summary .alert, .place .broken")) }

fn limits_in(tab: BrowserTab) -> List<Text> { limit_fields.map(field => tab.value(field)) }

test "a line with a wider error keeps its name and position, after a reload and in another tab" {
  tab = open_tab("/")
  add_line(tab, "68u", "20", name: "C32")
  add_line(tab, "100u", "20", places: 2)
  tab.click("Repair list")
  other = open_tab("/?show=repair")
  expect filled(tab) == "2 of 3 places filled"
  change(tab, 1, [("Allowed error", "+80/-20")])
  for _ in 0..2 {
    for shown in [tab, other] {
      expect headings(shown) == ["C32: 68 µF +80/−20%", "100 µF ±20%"]
      expect filled(shown) == "3 of 3 places filled" and to_buy(shown) == []
      expect places_in(shown) == ["22 µF ∥ 47 µF", "100 µF", "100 µF"]
      expect drawers_in(shown) == ["H3", "H4", "H5", "H5"]
    }

    tab.reload()
  }
}

test "the name, the places and the limits are saved as one Undo step" {
  tab = open_list([("47u", "20", 2)])
  expect drawers_in(tab) == ["H4", "H4"]
  change(tab, 1, [("Voltage across it", "12")])
  expect places_in(tab) == [hopeless, hopeless] and to_buy(tab) == ["2 × 47 µF ±20%, 12 V"]
  change(tab, 1, [("Allowed error", "+200/-20"), ("Name", "C7"), ("Places on the board", "1")])
  expect headings(tab) == ["C7: 47 µF +200/−20%"] and details(tab) == ["1 place, 12 V"]
  expect drawers_in(tab) == ["H5"]
  tab.click("Undo the last change")
  expect headings(tab) == ["47 µF ±20%"] and details(tab) == ["2 places, 12 V"]
  expect places_in(tab) == [hopeless, hopeless]
}

test "the plan follows a line's space and most parts, and the search keeps its own" {
  tab = open_list([("4k7", "2", 1)])
  expect drawers_in(tab) == ["C5", "D1"]
  change(tab, 1, [("Height", "2")])
  expect places_in(tab) == [hopeless]
  tab.click("Open line 1 in the search")
  expect tab.value("Height") == "2"
  tab.click("Repair list")
  address = tab.address()
  change(tab, 1, [("Height", "")])
  expect places_in(tab) == ["6.8 kΩ ∥ 15 kΩ"] and drawers_in(tab) == ["C5", "D1"]
  tab.click("Edit line 1")
  tab.click("At most 1 part")
  tab.click("Save")
  expect places_in(tab) == [hopeless] and tab.address() == address
  tab.click("Find a value")
  expect tab.value("Height") == "2" and tab.attribute("At most 3 parts", "aria-pressed") == "true"
}

test "taken places stay taken, and the rest are planned by the new limits" {
  tab = open_list([("100u", "20", 3)])
  tab.click("Take all")
  expect filled(tab) == "2 of 3 places filled"
  change(tab, 1, [("Allowed error", "+80/-20")])
  expect filled(tab) == "3 of 3 places filled"
  expect tab.texts(css(".place.taken .drawer-tag")) == ["H5", "H5"]
  expect tab.texts(css(".place .badge")) == ["Taken", "Taken"]
  expect places_in(tab) == ["100 µF", "100 µF", "10 µF ∥ 47 µF ∥ 47 µF"]
  expect to_open(tab) == ["H2 1 × 10 µF", "H4 2 × 47 µF"]
  expect warnings(tab) == [] and stock_of(tab, ["H2", "H4", "H5"]) == ["7", "3", "0"]
}

test "a taken place that the new voltage would overload stays taken, and says so" {
  tab = open_list([("47u", "20", 2)])
  tab.click("Take all")
  change(tab, 1, [("Voltage across it", "10")])
  expect warnings(tab) == [] and loads(tab)[0] == "Bears up to 10 V of its 10 V"
  change(tab, 1, [("Voltage across it", "10.001"), ("Places on the board", "3")])
  tab.reload()
  expect warnings(tab) == [
    "2 taken places don't meet their lines' limits now. Check them before you solder.",
    "Doesn't meet this line's limits now: voltage.",
    "Doesn't meet this line's limits now: voltage.",
  ]
  expect loads(tab) == List.filled(2, Text("Overloaded: it's only rated for 10 V"))
  expect filled(tab) == "2 of 3 places filled" and places_in(tab) == ["47 µF", "47 µF", hopeless]
  expect drawers_in(tab) == ["H4", "H4"] and stock_of(tab, ["H4"]) == ["1"]
  change(tab, 1, [("Voltage across it", "9")])
  expect warnings(tab) == [] and loads(tab)[0] == "Bears up to 9 V of its 10 V"
}

test "a taken place names each limit that it breaks, and just the parts that are overloaded" {
  tab = open_list([("4k7", "2", 1), ("1k", "1", 1)])
  tab.click("Take all")
  tab.click("Edit line 1")
  tab.click("At most 1 part")
  for (field, text) in [("Allowed error", "1"), ("Voltage across it", "50"), ("Length", "2")] {
    tab.type(field, text)
  }

  tab.click("Save")
  expect warnings(tab) == [
    "1 taken place doesn't meet its line's limits now. Check it before you solder.",
    "Doesn't meet this line's limits now: allowed error, voltage, most parts, space.",
  ]
  expect loads(tab)[..2] == [
    "Overloaded: it's only rated for 250 mW and 250 V",
    "Bears up to 169 mW of its 250 mW, and 50 V of its 250 V",
  ]
}

test "a limit that the search refuses is refused in its words, and nothing is saved" {
  set_time_limit(120s)
  (field, text, message) = each(
    ("Allowed error", "+80/-100", "Give it as +80/-20, with up to 900 above and under 100 below."),
    ("Voltage across it", "", "Give volts, such as 3.3."),
    ("Length", "0", "Give a length above 0, or leave it blank for no limit."),
  )
  tab = open_list([("47u", "20", 2)])
  before = stored(tab)
  change(tab, 1, [("Name", "C7"), (field, text)])
  expect tab.texts(css("dialog .danger"))
    == [message, "Nothing was saved, since a limit above couldn't be read."]
  expect tab.value("Name") == "C7" and tab.value(field) == text and stored(tab) == before
  tab.click("Cancel")
  tab.click("Find a value")
  tab.type(field, text)
  expect tab.is_visible(message)
}

test "new limits aren't saved if the places are refused, or the form is canceled" {
  tab = open_list([("47u", "20", 2)])
  before = stored(tab)
  change(tab, 1, [("Voltage across it", "12"), ("Places on the board", "41")])
  expect tab.is_visible("The list holds 40 places, so this line can have at most 40.")
  expect tab.value("Voltage across it") == "12" and stored(tab) == before
  tab.type("Places on the board", "2")
  if each(true, false) { tab.click("Cancel") } else { tab.press("escape") }
  expect stored(tab) == before
  tab.click("Edit line 1")
  expect tab.value("Voltage across it") == "5"
}

test "the fields start with the line's own limits, and saving them untouched changes nothing" {
  tab = open_tab("/?volts=6V3&length=7,125&width=20&height=11&parts=2")
  add_line(tab, "68u", "-21.18/+80", places: 2, name: "C1")
  tab.visit("/?show=repair&error=oops&volts=9&length=1")
  before = stored(tab)
  tab.click("Edit line 1")
  expect limits_in(tab) == ["+80/-21.18", "6.3", "7.125", "20", "11"]
  expect tab.attribute("At most 2 parts", "aria-pressed") == "true"
  tab.click("Save")
  expect tab.count(css("dialog")) == 0 and stored(tab) == before
  expect tab.is_disabled("Undo the last change")
}

test "each field sets its own limit, on its own line, and leaves the search as it was typed" {
  tab = open_list([("1k", "1", 1), ("1k", "1", 2), ("2k", "5", 1)])
  tab.visit("/?show=repair&error=oops&volts=9&length=1")
  typed: List<Text> = ["+5/-0", "3V3", "30", "20 mm", "10"]
  tab.click("Edit line 2")
  for at, field in limit_fields { tab.type(field, typed[at]) }
  tab.click("At most 2 parts")
  tab.press_in("Height", "enter")
  expect headings(tab) == ["1 kΩ ±1%", "1 kΩ +5/−0%", "2 kΩ ±5%"]
  expect details(tab) == [
    "1 place, 5 V",
    "2 places, 3.3 V, at most 2 parts, up to 30 mm long, up to 20 mm wide, up to 10 mm high",
    "1 place, 5 V",
  ]
  tab.click("Find a value")
  expect limits_in(tab) == ["oops", "9", "1", "", ""]
}

test "a line whose voltage has changed in another tab isn't saved over" {
  tab = open_list([("47u", "20", 2)])
  tab.click("Edit line 1")
  tab.type("Allowed error", "30")
  other = open_tab("/?show=repair")
  change(other, 1, [("Voltage across it", "12")])
  tab.click("Save")
  expect tab.has_text(css("dialog .alert"), changed) and tab.value("Allowed error") == "30"
  tab.click("Cancel")
  for shown in [tab, other] {
    expect headings(shown) == ["47 µF ±20%"] and details(shown) == ["2 places, 12 V"]
  }
}

test "saving a line keeps what another tab has done to the stock and to other lines" {
  tab = open_list([("47u", "20", 1), ("1k", "1", 1)])
  tab.click("Edit line 1")
  tab.type("Voltage across it", "9")
  other = open_tab("/?show=repair")
  change(other, 2, [("Voltage across it", "12")])
  set_count(other, "H4, 47 µF", 8)
  tab.click("Save")
  expect details(other) == ["1 place, 9 V", "1 place, 12 V"] and stock_of(other, ["H4"]) == ["8"]
}

test "neither a save nor its Undo erases a change that this tab hadn't heard of" {
  tab = open_list([("47u", "20", 1)])
  tab.click("Edit line 1")
  tab.type("Voltage across it", "9")
  change_unheard(tab, other => set_count(other, "H4, 47 µF", 8))
  tab.click("Save")
  expect details(tab) == ["1 place, 9 V"] and stock_of(tab, ["H4"]) == ["8"]
  tab.click("Undo the last change")
  expect details(tab) == ["1 place, 5 V"] and stock_of(tab, ["H4"]) == ["8"]
}

test "a change that the browser has no room for says so, and none of it is stored" {
  tab = open_list([("47u", "20", 1)])
  before = stored(tab)
  tab.set_storage_full(true)
  change(tab, 1, [("Name", "C7"), ("Voltage across it", "12")])
  expect tab.is_visible("Your changes couldn't be saved on this device.") and stored(tab) == before
}

test "forty taken places can be given the harshest limits" {
  set_time_limit(120s)
  tab = open_list([("10k", "1", 40)])
  tab.click("Take all")
  change(tab, 1, [("Allowed error", "0"), ("Voltage across it", "100 kV"), ("Width", "0.001")])
  expect warnings(tab)[1..]
    == List.filled(40, Text("Doesn't meet this line's limits now: allowed error, voltage, space."))
  expect filled(tab) == "40 of 40 places filled" and drawers_in(tab).size == 40
}

test "the form fits a phone, and the last step's notice doesn't cover Save" {
  set_time_limit(120s)
  tab = open_list([("68u", "+80/-21.18", 1)])
  tab.click("Edit line 1")
  for side in ["Length", "Width", "Height"] { tab.type(side, "12.25") }
  for (width, height) in [(320, 568), (360, 740), (412, 870), (480, 740), (740, 360)] {
    tab.resize(width, height)
    form = tab.bounding_box(css("dialog"))
    expect form.x >= 0.0 and form.x + form.width <= F64(width) and form.y >= 0.0
    expect not form.overlaps(tab.bounding_box(css(".toast")))
    expect not tab.overflows_horizontally(css("dialog"))
    expect limit_fields.filter(field => tab.overflows_horizontally(field)) == []
  }
}

test "a refusal is in sight on a small phone" {
  tab = open_list([("47u", "20", 1)])
  tab.resize(320, 568)
  tab.click("Edit line 1")
  tab.type("Places on the board", "41")
  tab.press_in("Places on the board", "enter")
  (form, alert) = (tab.bounding_box(css("dialog")), tab.bounding_box(css("dialog .alert")))
  expect form.y <= alert.y and alert.y + alert.height <= form.y + form.height
}
