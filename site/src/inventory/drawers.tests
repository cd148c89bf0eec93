import test_tabs { css, open_tab }
import ../helpers { column, fill, labels, listed, open_with_drawers, open_with_few_parts }

with test_tabs

test "the table lists each drawer, and finds a value however it's written" {
  tab = open_with_few_parts("/?show=drawers")
  expect labels(tab) == ["A1", "A2", "A3", "A10", "B1", "B2"]
  expect tab.texts(css(".contents strong")) == ["1 kΩ", "2 kΩ", "3 kΩ", "6 kΩ", "100 nF", "47 µF"]
  expect column(tab, 4) == ["±1%", "±1%", "±5%", "±2%", "±10%", "±20%"]
  expect column(tab, 5)[3..] == ["125 mW, 150 V", "50 V", "10 V"]
  expect column(tab, 7) == ["3", "1", "8", "2", "4", "2"]
  tab.type("Search", each("47u", "476", "47 µF"))
  expect labels(tab) == ["B2"]
}

test "the table finds 100 nF as 0.1uF" {
  tab = open_with_few_parts("/?show=drawers")
  tab.type("Search", "0.1uF")
  expect labels(tab) == ["B1"]
}

test "the table finds a drawer by every sort of spelling that the search reads" {
  tab = open_with_few_parts("/?show=drawers")
  for (label, spellings) in [
    ("A10", "6000|6.0k|6K0|6,000 ohms|0.006 MΩ|6001|602J|6k 2%|blue black red red"),
    ("A1", "01B|1k0|1000R"),
    ("B1", ".1|u1|100000 pF|104K|2A104J|0.1 MFD"),
    ("B2", "47 microfarads|47000n|476M|47uF 10V"),
  ] {
    for spelling in spellings.split('|') {
      tab.type("Search", spelling)
      expect (spelling, labels(tab)) == (spelling, [label])
    }
  }
}

test "the table keeps its order while it's searched" {
  tab = open_with_few_parts("/?show=drawers")
  tab.click(css("th button", text: "In stock"))
  expect labels(tab) == ["A2", "A10", "B2", "A1", "B1", "A3"]
  tab.type("Search", "resistor")
  expect labels(tab) == ["A2", "A10", "A1", "A3"]
}

test "sorting by value keeps the two kinds apart" {
  tab = open_tab("/?show=drawers")
  tab.click(css("th button", text: "Value"))
  expect tab.texts(css(".contents strong"))[..3] == ["1 Ω", "10 Ω", "22 Ω"]
  tab.click(css("th button", text: "Value"))
  values = tab.texts(css(".contents strong"))
  expect values[0] == "470 µF" and values[17..19] == ["10 pF", "1 MΩ"]
  expect values[..18].all(value => value.ends_with("F"))
}

test "a new drawer is searched at once" {
  tab = open_with_few_parts("/?show=drawers&kind=capacitor&wanted=44n&error=5&volts=100")
  tab.click("Add a drawer")
  fill(tab, [("Drawer label", "C1"), ("Value", "2A223J"), ("How many", "2")])
  expect tab.texts(css(".preview strong")) == ["22 nF"]
  tab.click("Save")
  expect tab.count(css("dialog")) == 0
  tab.click("Find a value")
  expect listed(tab) == ["22 nF ∥ 22 nF"]
}

test "the table doesn't find megohms by a small m" {
  tab = open_with_drawers(
    "drawer,value,count,package\nA1,1M5 1%,1,1206\nA2,2M 1%,1,1206\nA3,R002 1%,1,1206",
    "/?show=drawers",
  )
  searches: List<(Str, List<Text>)> = [
    ("1m5", []),
    ("1.5 mΩ", []),
    ("2 mΩ", ["A3"]),
    ("1M5", ["A1"]),
    ("1.5 meg", ["A1"]),
  ]
  for (text, found) in searches {
    tab.type("Search", text)
    expect (text, labels(tab)) == (text, found)
  }
}

test "a change to a drawer is saved, and can be undone" {
  tab = open_with_few_parts("/?show=drawers")
  tab.click("Edit A2, 2 kΩ")
  fill(tab, [("How many", "9")])
  tab.click("Save")
  expect column(tab, 7) == ["3", "9", "8", "2", "4", "2"]
  is_undone = each(false, true)
  if is_undone { tab.click("Undo the last change") }
  tab.reload()
  expect column(tab, 7) == ["3", if is_undone { "1" } else { "9" }, "8", "2", "4", "2"]
}

test "a drawer that's removed can be brought back" {
  tab = open_with_few_parts("/?show=drawers")
  tab.double_click("Remove A2, 2 kΩ")
  expect labels(tab) == ["A1", "A3", "A10", "B1", "B2"]
  tab.click("Undo the last change")
  expect labels(tab) == ["A1", "A2", "A3", "A10", "B1", "B2"]
}
