import test_tabs { BrowserTab, css, open_tab }
import ../helpers {
  column, fill, labels, open_with_few_parts, stored, whole_milliohms, write_a_count, write_percent,
  write_watts,
}

with test_tabs

test "a half-filled form says what's missing, and saves nothing" {
  tab = open_with_few_parts("/?show=drawers")
  tab.click("Add a drawer")
  fill(tab, [("Drawer label", "C1"), ("Value", "10uF"), ("How many", "2")])
  expect tab.count(css("dialog .danger")) == 0
  tab.click(each("Save", "Save and add another"))
  expect tab.texts(css("dialog .danger")) == [
    "Give a tolerance, such as 5% or +80/-20%, that agrees with any marking.",
    "Give a rated voltage, such as 50 V, that agrees with any marking.",
  ]
  tab.press("escape")
  expect labels(tab).size == 6
  tab.click("Add a drawer")
  expect tab.value("Drawer label") == ""
}

test "the form shows the figures that it would take, and draws the part once it has them all" {
  tab = open_with_few_parts("/?show=drawers")
  tab.click("Add a drawer")
  for (value, gray, drawings) in [("2A223J", "±5% 100 V", 1), ("22n 5%", "±5% ", 0)] {
    fill(tab, [("Value", value)])
    figures = ["Tolerance", "Rated voltage"].map(field => {
      tab.attribute(css("dialog input[aria-label='{field}']"), "placeholder") else ""
    })

    expect figures.join(" ") == gray and tab.texts(css(".preview strong")) == ["22 nF"]
    expect tab.count(css(".preview svg")) == drawings
  }
}

test "several drawers are added in a row" {
  tab = open_with_few_parts("/?show=drawers")
  tab.click("Add a drawer")
  fill(tab, [("Drawer label", "C1"), ("Value", "10k"), ("Tolerance", "1"), ("How many", "20")])
  tab.click("Save and add another")
  expect tab.is_focused("Drawer label") and tab.value("Drawer label") == ""
  fill(tab, [("Drawer label", "C2"), ("Value", "22k")])
  tab.press("enter")
  expect labels(tab)[6..] == ["C1", "C2"] and column(tab, 7)[6..] == ["20", "20"]
}

test "a change of package brings its ratings" {
  tab = open_with_few_parts("/?show=drawers")
  tab.click("Edit A1, 1 kΩ")
  tab.type(css("dialog label:nth-of-type(6) select"), "0402")
  fill(tab, [("How many", "9")])
  tab.click("Save")
  expect labels(tab).size == 6 and column(tab, 5)[0] == "62.5 mW, 50 V" and column(tab, 7)[0] == "9"
}

test "typing a capacitor's value keeps its kind and its package" {
  tab = open_with_few_parts("/?show=drawers")
  tab.click("Edit B2, 47 µF")
  tab.type(css("dialog input[aria-label='Value']"), each("22 MFD", "0G226M"))
  fill(tab, [("Rated voltage", "4")])
  tab.click("Save")
  expect tab.texts(css(".contents strong"))[5] == "22 µF" and column(tab, 6)[5] == "small can"
}

test "the form takes a capacitor's tolerance and voltage from 104K100" {
  tab = open_with_few_parts("/?show=drawers")
  tab.click("Add a drawer")
  tab.type(css("dialog label:nth-of-type(4) select"), "Capacitor")
  fill(tab, [("Drawer label", "C1"), ("How many", "5"), ("Value", "104K100")])
  tab.click("Save")
  expect tab.texts(css(".contents strong"))[6..] == ["100 nF"]
  expect [4, 5, 6].map(at => column(tab, at)[6]) == ["±10%", "100 V", "ceramic disc"]
}

fn save_capacitor(tab: BrowserTab, value: Str, package: Str) {
  tab.click("Add a drawer")
  tab.type(css("dialog label:nth-of-type(4) select"), "Capacitor")
  tab.type(css("dialog label:nth-of-type(6) select"), package)
  fill(tab, [("Drawer label", "C1"), ("How many", "5"), ("Value", value)])
  fill(tab, [("Tolerance", "20"), ("Rated voltage", "16")])
  tab.click("Save")
}

const write_its_unit = "No can is below 0.1 µF. Write its unit, as in 47 µF."

test "the form refuses a can below 0.1 µF, and says to write its unit" {
  tab = open_with_few_parts("/?show=drawers")
  save_capacitor(tab, each("47", "99n"), "medium can")
  expect tab.texts(css("dialog .danger")) == [write_its_unit] and labels(tab).size == 6
  expect tab.attribute(css("dialog input[aria-label='Value']"), "aria-invalid") == "true"
}

test "the form saves a can from 0.1 µF up, and a disc of any value" {
  (value, package, saved) = each(
    ("47u", "medium can", "47 µF"),
    ("0.1uF", "medium can", "100 nF"),
    ("107", "medium can", "100 µF"),
    ("47", "ceramic disc", "47 pF"),
  )
  tab = open_with_few_parts("/?show=drawers")
  save_capacitor(tab, value, package)
  expect tab.texts(css(".contents strong"))[6..] == [saved] and column(tab, 6)[6..] == [package]
}

test "a can that's already saved below 0.1 µF still opens, and can be put right" {
  tab = open_with_few_parts("/?show=drawers")
  saved = stored(tab) else panic("the drawers are saved")
  tab.store(:local, "drawers", saved.replace("47000000000", "47000"))
  tab.reload()
  tab.click("Edit B2, 47 pF")
  tab.click("Save")
  expect tab.texts(css("dialog .danger")) == [write_its_unit]
  fill(tab, [("Value", "47 µF")])
  tab.click("Save")
  expect tab.texts(css(".contents strong"))[5..] == ["47 µF"]
}

test "the form refuses a voltage with a comma before three digits, in either field" {
  (field, text, problem) = each(
    ("Rated voltage", "6,300 V", "Give a rated voltage"),
    ("Rated voltage", "1,000 V", "Give a rated voltage"),
    ("Value", "100u 6,300V", "Give a value"),
  )
  tab = open_with_few_parts("/?show=drawers")
  tab.click("Edit B2, 47 µF")
  fill(tab, [(field, text)])
  tab.click("Save")
  expect tab.has_text(css("dialog .danger"), problem) and column(tab, 5)[5] == "10 V"
}

test "the form refuses a fraction of a milliohm, and keeps its kind" {
  tab = open_with_few_parts("/?show=drawers")
  tab.click("Edit A2, 2 kΩ")
  fill(tab, [("Value", each("0.5 mΩ", "1m5", "4.7 mohms"))])
  tab.click("Save")
  expect tab.texts(css("dialog .danger")) == [whole_milliohms]
  expect tab.value(css("dialog label:nth-of-type(4) select")) == "resistor"
  expect tab.texts(css(".contents strong"))[1] == "2 kΩ"
}

test "the form asks for the unit of a bare tolerance below 1, or a bare power above 10" {
  (field, text, problem) = each(
    ("Tolerance", "0.05", write_percent),
    ("Tolerance", "0.5", write_percent),
    ("Rated power", "100", write_watts),
    ("Rated power", "62.5", write_watts),
  )
  tab = open_with_few_parts("/?show=drawers")
  before = stored(tab)
  tab.click("Edit A2, 2 kΩ")
  fill(tab, [(field, text)])
  tab.click("Save")
  expect tab.texts(css("dialog .danger")) == [problem] and stored(tab) == before
  expect tab.attribute(css("dialog input[aria-label='{field}']"), "aria-invalid") == "true"
}

test "the form takes a likely bare figure, and any figure with its unit" {
  tab = open_with_few_parts("/?show=drawers")
  for (tolerance, power, shown) in [
    ("1", "0.25", "±1%, 250 mW"),
    ("+80/-20", "10", "+80/−20%, 10 W"),
    ("1", "1/4", "±1%, 250 mW"),
    ("1", "100 mW", "±1%, 100 mW"),
    ("0.05%", "25 W", "±0.05%, 25 W"),
  ] {
    tab.click("Edit A2, 2 kΩ")
    fill(tab, [("Tolerance", tolerance), ("Rated power", power)])
    tab.click("Save")
    expect "{column(tab, 4)[1]}, {column(tab, 5)[1]}" == "{shown}, 50 V"
  }

  before = stored(tab)
  tab.click("Edit A2, 2 kΩ")
  tab.click("Save")
  expect tab.count(css("dialog")) == 0 and stored(tab) == before
}

test "each of four wrong fields shows its own reason, and nothing is saved" {
  tab = open_tab("/?show=drawers")
  before = stored(tab)
  tab.click("Edit A1, 1 Ω")
  fill(tab, [("Value", "1m5"), ("Tolerance", "0.5"), ("Rated power", "100"), ("How many", "few")])
  tab.click("Save")
  expect tab.count(css("dialog .danger")) == 4 and stored(tab) == before
  for (field, reason) in [
    ("Value", whole_milliohms),
    ("Tolerance", write_percent),
    ("Rated power", write_watts),
    ("How many", write_a_count),
  ] {
    expect tab.texts(css("dialog input[aria-label='{field}'] + .danger")) == [reason]
  }
}

test "a drawer's tolerance may be lopsided with no slash, but not turned round or past 100%" {
  tab = open_tab("/?show=drawers")
  tab.click("Edit A1, 1 Ω")
  fill(tab, [("Tolerance", each("-20/+80", "+200/-20"))])
  tab.click("Save")
  expect tab.has_text(css("dialog .danger"), "Give a tolerance") and column(tab, 4)[0] == "±5%"
  fill(tab, [("Tolerance", "+80-20")])
  tab.click("Save")
  expect column(tab, 4)[0] == "+80/−20%"
}
