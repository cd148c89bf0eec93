import test_tabs { BrowserTab, css }
import ../helpers { fill, labels, listed, open_with_drawers, open_with_few_parts, stored, whole_milliohms, write_percent, write_watts }

with test_tabs

fn column(tab: BrowserTab, number: Int) -> List<Text> {
  tab.texts(css("tbody tr > :nth-child({number})"))
}

test "the table lists each drawer, and finds a value however it's written" {
  tab = open_with_few_parts("/?show=drawers")
  expect labels(tab) == ["A1", "A2", "A3", "A10", "B1", "B2"]
  expect tab.texts(css(".contents strong")) == ["1 kΩ", "2 kΩ", "3 kΩ", "6 kΩ", "100 nF", "47 µF"]
  expect column(tab, 4) == ["±1%", "±1%", "±5%", "±2%", "±10%", "±20%"]
  expect column(tab, 5)[3..] == ["125 mW, 150 V", "50 V", "10 V"]
  expect column(tab, 7) == ["3", "1", "8", "2", "4", "2"]
  tab.type("Search", each("47u", "476", "47 µF"))
  expect labels(tab) == ["B2"]
}

test "the table finds 100 nF as 0.1uF" {
  tab = open_with_few_parts("/?show=drawers")
  tab.type("Search", "0.1uF")
  expect labels(tab) == ["B1"]
}

test "the table finds a drawer by every sort of spelling that the search reads" {
  tab = open_with_few_parts("/?show=drawers")
  for (label, spellings) in [
    ("A10", "6000|6.0k|6K0|6,000 ohms|0.006 MΩ|6001|602J|6k 2%|blue black red red"),
    ("A1", "01B|1k0|1000R"),
    ("B1", ".1|u1|100000 pF|104K|2A104J|0.1 MFD"),
    ("B2", "47 microfarads|47000n|476M|47uF 10V"),
  ] {
    for spelling in spellings.split('|') {
      tab.type("Search", spelling)
      expect (spelling, labels(tab)) == (spelling, [label])
    }
  }
}

test "the table keeps its order while it's searched" {
  tab = open_with_few_parts("/?show=drawers")
  tab.click(css("th button", text: "In stock"))
  expect labels(tab) == ["A2", "A10", "B2", "A1", "B1", "A3"]
  tab.type("Search", "resistor")
  expect labels(tab) == ["A2", "A10", "A1", "A3"]
}

test "a new drawer is searched at once" {
  tab = open_with_few_parts("/?show=drawers&kind=capacitor&wanted=44n&error=5&volts=100")
  tab.click("Add a drawer")
  fill(tab, [("Drawer label", "C1"), ("Value", "2A223J"), ("How many", "2")])
  expect tab.texts(css(".preview strong")) == ["22 nF"]
  tab.click("Save")
  expect tab.count(css("dialog")) == 0
  tab.click("Find a value")
  expect listed(tab) == ["22 nF ∥ 22 nF"]
}

test "a half-filled form says what's missing, and saves nothing" {
  tab = open_with_few_parts("/?show=drawers")
  tab.click("Add a drawer")
  fill(tab, [("Drawer label", "C1"), ("Value", "10uF"), ("How many", "2")])
  expect tab.count(css("dialog .danger")) == 0
  tab.click(each("Save", "Save and add another"))
  expect tab.texts(css("dialog .danger")) == [
    "Give a tolerance, such as 5% or +80/-20%, that agrees with any marking.",
    "Give a rated voltage, such as 50 V, that agrees with any marking.",
  ]
  tab.press("escape")
  expect labels(tab).size == 6
  tab.click("Add a drawer")
  expect tab.value("Drawer label") == ""
}

test "several drawers are added in a row" {
  tab = open_with_few_parts("/?show=drawers")
  tab.click("Add a drawer")
  fill(tab, [("Drawer label", "C1"), ("Value", "10k"), ("Tolerance", "1"), ("How many", "20")])
  tab.click("Save and add another")
  expect tab.is_focused("Drawer label") and tab.value("Drawer label") == ""
  fill(tab, [("Drawer label", "C2"), ("Value", "22k")])
  tab.press("enter")
  expect labels(tab)[6..] == ["C1", "C2"] and column(tab, 7)[6..] == ["20", "20"]
}

test "a change of package brings its ratings" {
  tab = open_with_few_parts("/?show=drawers")
  tab.click("Edit A1, 1 kΩ")
  tab.type(css("dialog label:nth-of-type(6) select"), "0402")
  fill(tab, [("How many", "9")])
  tab.click("Save")
  expect labels(tab).size == 6 and column(tab, 5)[0] == "62.5 mW, 50 V" and column(tab, 7)[0] == "9"
}

test "typing a capacitor's value keeps its kind and its package" {
  tab = open_with_few_parts("/?show=drawers")
  tab.click("Edit B2, 47 µF")
  tab.type(css("dialog input[aria-label='Value']"), each("22 MFD", "0G226M"))
  fill(tab, [("Rated voltage", "4")])
  tab.click("Save")
  expect tab.texts(css(".contents strong"))[5] == "22 µF" and column(tab, 6)[5] == "small can"
}

fn save_capacitor(tab: BrowserTab, value: Str, package: Str) {
  tab.click("Add a drawer")
  tab.type(css("dialog label:nth-of-type(4) select"), "Capacitor")
  tab.type(css("dialog label:nth-of-type(6) select"), package)
  fill(tab, [("Drawer label", "C1"), ("How many", "5"), ("Value", value)])
  fill(tab, [("Tolerance", "20"), ("Rated voltage", "16")])
  tab.click("Save")
}

test "the form takes a capacitor's tolerance and voltage from 104K100" {
  tab = open_with_few_parts("/?show=drawers")
  tab.click("Add a drawer")
  tab.type(css("dialog label:nth-of-type(4) select"), "Capacitor")
  fill(tab, [("Drawer label", "C1"), ("How many", "5"), ("Value", "104K100")])
  tab.click("Save")
  expect tab.texts(css(".contents strong"))[6..] == ["100 nF"]
  expect [4, 5, 6].map(at => column(tab, at)[6]) == ["±10%", "100 V", "ceramic disc"]
}

const write_its_unit = "No can is below 0.1 µF. Write its unit, as in 47 µF."

test "the form refuses a can below 0.1 µF, and says to write its unit" {
  tab = open_with_few_parts("/?show=drawers")
  save_capacitor(tab, each("47", "99n"), "medium can")
  expect tab.texts(css("dialog .danger")) == [write_its_unit] and labels(tab).size == 6
  expect tab.attribute(css("dialog input[aria-label='Value']"), "aria-invalid") == "true"
}

test "the form saves a can from 0.1 µF up, and a disc of any value" {
  (value, package, saved) = each(
    ("47u", "medium can", "47 µF"),
    ("0.1uF", "medium can", "100 nF"),
    ("107", "medium can", "100 µF"),
    ("47", "ceramic disc", "47 pF"),
  )
  tab = open_with_few_parts("/?show=drawers")
  save_capacitor(tab, value, package)
  expect tab.texts(css(".contents strong"))[6..] == [saved] and column(tab, 6)[6..] == [package]
}

test "a can that's already saved below 0.1 µF still opens, and can be put right" {
  tab = open_with_few_parts("/?show=drawers")
  saved = stored(tab) else panic("the drawers are saved")
  tab.store(:local, "drawers", saved.replace("47000000000", "47000"))
  tab.reload()
  tab.click("Edit B2, 47 pF")
  tab.click("Save")
  expect tab.texts(css("dialog .danger")) == [write_its_unit]
  fill(tab, [("Value", "47 µF")])
  tab.click("Save")
  expect tab.texts(css(".contents strong"))[5..] == ["47 µF"]
}

test "the form refuses a voltage with a comma before three digits, in either field" {
  (field, text, problem) = each(
    ("Rated voltage", "6,300 V", "Give a rated voltage"),
    ("Rated voltage", "1,000 V", "Give a rated voltage"),
    ("Value", "100u 6,300V", "Give a value"),
  )
  tab = open_with_few_parts("/?show=drawers")
  tab.click("Edit B2, 47 µF")
  fill(tab, [(field, text)])
  tab.click("Save")
  expect tab.has_text(css("dialog .danger"), problem) and column(tab, 5)[5] == "10 V"
}

test "the form refuses a fraction of a milliohm, and keeps its kind" {
  tab = open_with_few_parts("/?show=drawers")
  tab.click("Edit A2, 2 kΩ")
  fill(tab, [("Value", each("0.5 mΩ", "1m5", "4.7 mohms"))])
  tab.click("Save")
  expect tab.texts(css("dialog .danger")) == [whole_milliohms]
  expect tab.value(css("dialog label:nth-of-type(4) select")) == "resistor"
  expect tab.texts(css(".contents strong"))[1] == "2 kΩ"
}

test "the form asks for the unit of a bare tolerance below 1, or a bare power above 10" {
  (field, text, problem) = each(
    ("Tolerance", "0.05", write_percent),
    ("Tolerance", "0.5", write_percent),
    ("Rated power", "100", write_watts),
    ("Rated power", "62.5", write_watts),
  )
  tab = open_with_few_parts("/?show=drawers")
  before = stored(tab)
  tab.click("Edit A2, 2 kΩ")
  fill(tab, [(field, text)])
  tab.click("Save")
  expect tab.texts(css("dialog .danger")) == [problem] and stored(tab) == before
  expect tab.attribute(css("dialog input[aria-label='{field}']"), "aria-invalid") == "true"
}

test "the form takes a likely bare figure, and any figure with its unit" {
  tab = open_with_few_parts("/?show=drawers")
  for (tolerance, power, shown) in [
    ("1", "0.25", "±1%, 250 mW"),
    ("+80/-20", "10", "+80/−20%, 10 W"),
    ("1", "1/4", "±1%, 250 mW"),
    ("1", "100 mW", "±1%, 100 mW"),
    ("0.05%", "25 W", "±0.05%, 25 W"),
  ] {
    tab.click("Edit A2, 2 kΩ")
    fill(tab, [("Tolerance", tolerance), ("Rated power", power)])
    tab.click("Save")
    expect "{column(tab, 4)[1]}, {column(tab, 5)[1]}" == "{shown}, 50 V"
  }

  before = stored(tab)
  tab.click("Edit A2, 2 kΩ")
  tab.click("Save")
  expect tab.count(css("dialog")) == 0 and stored(tab) == before
}

test "the table doesn't find megohms by a small m" {
  tab = open_with_drawers(
    "drawer,value,count,package\nA1,1M5 1%,1,1206\nA2,2M 1%,1,1206\nA3,R002 1%,1,1206",
    "/?show=drawers",
  )
  searches: List<(Str, List<Text>)> = [
    ("1m5", []),
    ("1.5 mΩ", []),
    ("2 mΩ", ["A3"]),
    ("1M5", ["A1"]),
    ("1.5 meg", ["A1"]),
  ]
  for (text, found) in searches {
    tab.type("Search", text)
    expect (text, labels(tab)) == (text, found)
  }
}

test "a change to a drawer is saved, and can be undone" {
  tab = open_with_few_parts("/?show=drawers")
  tab.click("Edit A2, 2 kΩ")
  fill(tab, [("How many", "9")])
  tab.click("Save")
  expect column(tab, 7) == ["3", "9", "8", "2", "4", "2"]
  is_undone = each(false, true)
  if is_undone { tab.click("Undo the last change") }
  tab.reload()
  expect column(tab, 7) == ["3", if is_undone { "1" } else { "9" }, "8", "2", "4", "2"]
}

test "a drawer that's removed can be brought back" {
  tab = open_with_few_parts("/?show=drawers")
  tab.double_click("Remove A2, 2 kΩ")
  expect labels(tab) == ["A1", "A3", "A10", "B1", "B2"]
  tab.click("Undo the last change")
  expect labels(tab) == ["A1", "A2", "A3", "A10", "B1", "B2"]
}
