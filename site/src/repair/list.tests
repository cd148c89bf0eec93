import test_tabs { BrowserTab, css, open_tab }
import ../helpers {
  add_line, details, headings, import_drawers, labels, open_with_stored, set_places,
}

with test_tabs

fn lines(tab: BrowserTab) -> List<Text> {
  tab.click("Repair list")
  headings(tab)
}

test "each search goes on a new last line with all its limits, even if nothing passes" {
  tab = open_tab("/?show=repair")
  expect tab.has_text(css(".empty"), "Your repair list is empty.")
  add_line(tab, "68u", "+80/-20", places: 2, name: " C31, C35 ")
  tab.type("Voltage across it", "3V3")
  tab.type("Length", "7.5")
  tab.type("Height", "2")
  tab.click("At most 1 part")
  add_line(tab, "1G", "1")
  add_line(tab, "1G", "1")
  tab.reload()
  expect lines(tab) == ["C31, C35: 68 µF +80/−20%", "1 GΩ ±1%", "1 GΩ ±1%"]
  expect details(tab)[..2]
    == ["2 places, 5 V", "1 place, 3.3 V, at most 1 part, up to 7.5 mm long, up to 2 mm high"]
}

test "a search that can't be read can't be added" {
  tab = open_tab("/")
  expect tab.is_enabled("Add to repair list")
  tab.type("Allowed error", each("+901/-20", "+80/-100"))
  expect tab.is_disabled("Add to repair list")
}

test "the list holds 40 places, and says why it refuses more" {
  tab = open_tab("/")
  add_line(tab, "10k", "1", places: 38)
  add_line(tab, "1k", "1", places: 3)
  expect tab.is_visible("The list holds 40 places, so this line can have at most 2.")
  for typed in ["0", "-1", "1.5", "", "two"] {
    tab.type("Places on the board", typed)
    tab.click("Add")
    expect tab.is_visible("Give a whole number of places, from 1 to 40.")
  }

  tab.type("Places on the board", "2")
  tab.click("Add")
  add_line(tab, "1k", "1")
  expect tab.is_visible("The list is full: it holds 40 places.")
  tab.click("Cancel")
  expect lines(tab) == ["10 kΩ ±1%", "1 kΩ ±1%"]
}

test "Undo takes a line back, and the search still sees the whole stock" {
  tab = open_tab("/")
  add_line(tab, "470u", "20")
  expect tab.texts(css(".stock")) == ["Your last one"] and lines(tab).size == 1
  tab.click("Undo the last change")
  expect lines(tab) == []
}

test "an import leaves the list alone, and so does emptying the sample" {
  tab = open_tab("/")
  add_line(tab, "4k7", "2")
  tab.click("Empty them and enter my own")
  import_drawers(tab, "drawer,value,count,package\nZ1,9k 1%,5,0603")
  expect labels(tab) == ["Z1"] and lines(tab) == ["4.7 kΩ ±2%"]
}

test "a line can be renamed, resized, removed or cleared away, and Undo covers each" {
  tab = open_tab("/")
  add_line(tab, "1k", "1", name: "R1")
  add_line(tab, "2k", "5")
  expect lines(tab) == ["R1: 1 kΩ ±1%", "2 kΩ ±5%"]
  tab.click("Edit line 1")
  expect tab.value("Name") == "R1" and tab.value("Places on the board") == "1"
  tab.type("Name", "R1, R9")
  tab.click("Save")
  set_places(tab, 2, 39)
  expect lines(tab) == ["R1, R9: 1 kΩ ±1%", "2 kΩ ±5%"] and details(tab)[1] == "39 places, 5 V"
  tab.double_click("Remove line 1")
  expect lines(tab) == ["2 kΩ ±5%"]
  tab.click("Clear the list")
  expect lines(tab) == []
  for _ in 0..4 { tab.click("Undo the last change") }
  expect lines(tab) == ["R1: 1 kΩ ±1%", "2 kΩ ±5%"] and details(tab)[1] == "1 place, 5 V"
}

test "a line's number can't be 0 or 41" {
  tab = open_tab("/")
  add_line(tab, "10k", "1", places: 40)
  tab.click("Repair list")
  (places, reason) = each(
    (0, "Give a whole number of places, from 1 to 40."),
    (41, "The list holds 40 places, so this line can have at most 40."),
  )
  set_places(tab, 1, places)
  expect tab.is_visible(reason)
  tab.click("Cancel")
  expect details(tab) == ["40 places, 5 V"]
}

test "a line opens in the search with all its limits, and no others" {
  tab = open_tab("/?kind=capacitor&volts=9&length=30&parts=2")
  add_line(tab, "68u", "+80/-20")
  first = tab.texts(css(".results"))
  tab.visit("/?show=repair&width=1&height=1")
  tab.click("Open line 1 in the search")
  expect tab.texts(css(".results")) == first and tab.value("Allowed error") == "+80/-20"
  expect ["Voltage across it", "Length", "Width", "Height"].map(field => tab.value(field))
    == ["9", "30", "", ""]
  expect tab.attribute("At most 2 parts", "aria-pressed") == "true"
}

test "a form that's left open doesn't undo another tab's change, or overfill the list" {
  editing = open_tab("/")
  add_line(editing, "1k", "1")
  adding = open_tab("/")
  adding.click("Add to repair list")
  editing.click("Repair list")
  editing.click("Edit line 1")
  other = open_tab("/?show=repair")
  set_places(other, 1, 40)
  editing.click("Save")
  adding.click("Add")
  expect editing.has_text(css("dialog .alert"), "has changed since you opened it")
  expect adding.is_visible("The list is full: it holds 40 places.")
  expect details(other) == ["40 places, 5 V"]
}

const saved_before_lists = `{"cabinet":{"drawers":[[1,{"label":"Q7","part":{"kind":"resistor","amount":4700000,"tolerance":{"below":100,"above":100},"max_voltage":50000,"max_power":100000,"package":"chip_0603","size":{"length":1600,"width":800,"height":900}},"count":3}]],"next_id":2},"is_sample":false}`

test "drawers that were saved before there was a list still open" {
  tab = open_with_stored(saved_before_lists, "/")
  expect tab.texts(css(".needs .drawer-tag")) == ["Q7"] and lines(tab) == []
}
