import test_tabs { BrowserTab, css }
import ../helpers {
  change_unheard, filled, import_drawers, open_list, places_in, set_count, set_places, stock_of,
  stored, to_buy, to_open,
}

with test_tabs

const two_lines: List<(Str, Str, Int)> = [("68u", "+80/-20", 1), ("100u", "20", 2)]

fn taken_from(tab: BrowserTab) -> List<Text> { tab.texts(css(".place.taken .drawer-tag")) }

test "a double click takes the plan's parts once, and one Undo brings them back" {
  tab = open_list(two_lines)
  tab.double_click("Take all")
  expect stock_of(tab, ["H3", "H4", "H5"]) == ["5", "2", "0"]
  expect tab.texts(css(".place .badge")) == ["Taken", "Taken", "Taken"]
  expect filled(tab) == "3 of 3 places filled"
    and to_open(tab) == []
    and tab.is_disabled("Take all")
  tab.click("Undo the last change")
  expect stock_of(tab, ["H3", "H4", "H5"]) == ["6", "3", "2"] and taken_from(tab) == []
  expect to_open(tab) == ["H3 1 × 22 µF", "H4 1 × 47 µF", "H5 2 × 100 µF"]
}

test "taken places show what was taken and from where, whatever happens to the drawers" {
  tab = open_list(two_lines)
  tab.click("Take all")
  before = tab.texts(css(".place"))
  tab.click("Your drawers")
  if each(true, false) {
    tab.type(css("input[type=search]"), "H5")
    tab.click("Remove H5, 100 µF")
  } else {
    // These get the ids that the sample's drawers had.
    file = "drawer,value,count,package\n" + "Z1,9k 1%,5,0603\n".repeat(50)
    import_drawers(tab, file)
  }

  tab.click("Repair list")
  tab.reload()
  expect tab.texts(css(".place")) == before and taken_from(tab) == ["H3", "H4", "H5", "H5"]
  expect places_in(tab) == ["22 µF ∥ 47 µF", "100 µF", "100 µF"]
  expect tab.count(css(".line:nth-child(2) .polarity")) == 2
  set_places(tab, 2, 1)
  expect tab.is_visible("It can't have fewer places than you've already taken parts for.")
}

test "empty places are still planned, and taken ones aren't planned again" {
  tab = open_list([("330u", "+80/-20", 1), ("470u", "20", 1), ("680u", "20", 1)])
  tab.click("Take all")
  expect filled(tab) == "1 of 3 places filled" and to_buy(tab).size == 2
  set_count(tab, "H6, 470 µF", 1)
  expect filled(tab) == "2 of 3 places filled" and to_open(tab) == ["H6 1 × 470 µF"]
  expect taken_from(tab) == ["H6"] and to_buy(tab) == ["1 × 680 µF ±20%, 5 V"]
}

test "a line can grow after it's taken, and removing it puts nothing back" {
  tab = open_list([("47u", "20", 1)])
  tab.click("Take all")
  set_places(tab, 1, 2)
  expect tab.texts(css(".place header .muted")) == ["Place 1", "Place 2"]
  expect taken_from(tab) == ["H4"] and to_open(tab) == ["H4 1 × 47 µF"]
  tab.click("Take all")
  expect taken_from(tab) == ["H4", "H4"]
  tab.click(each("Remove line 1", "Clear the list"))
  expect places_in(tab) == [] and stock_of(tab, ["H4"]) == ["1"]
}

test "two tabs that take the same plan at once take it only once" {
  tab = open_list([("10u", "20", 2)])
  change_unheard(tab, other => {
    other.click("Repair list")
    other.click("Take all")
  })

  // This one still shows the plan, since it hasn't heard of that yet.
  theirs = stored(tab)
  expect to_open(tab) == ["H2 2 × 10 µF"]
  tab.click("Take all")
  expect tab.is_visible("Nothing was taken, since your drawers or the list have just changed.")
  expect stored(tab) == theirs
  expect stock_of(tab, ["H2"]) == ["5"] and taken_from(tab) == ["H2", "H2"]
}
