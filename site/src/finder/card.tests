import test_tabs { BrowserTab, css, open_tab }
import ../helpers { listed, open_with_drawers, open_with_few_parts }
import ../rules/part { Package }

with test_tabs

// Each drawer that the cards name, and whether its row has the warning.
fn warnings(tab: BrowserTab) -> List<(Text, Bool)> {
  tab.texts(css(".needs li")).map(row => (row.first_bytes(2), row.contains("Mind its polarity")))
}

test "each of the sample's cans warns of its polarity, and a chip of such a value doesn't" {
  (value, drawer, is_can) =
    each(("470u", "H6", true), ("100u", "H5", true), ("10u", "H2", true), ("22u", "H3", false))
  tab = open_tab("/?kind=capacitor&wanted={value}&error=20&volts=5")
  expect warnings(tab)[0] == (drawer, is_can)
}

test "in a triple, the warning is on every can and on nothing else, whatever the package" {
  package = each(Package.all.filter(it => it.suits(:capacitor)))
  tab = open_with_drawers(
    """
      drawer,kind,value,tolerance,count,package,voltage
      A1,capacitor,1u,1%,1,{package.label},50
      A2,capacitor,2u,1%,1,film box,50
      A3,capacitor,4u,1%,1,{package.label},50
      """,
    "/?kind=capacitor&wanted=7u",
  )
  is_can = package.label.ends_with(" can")
  expect warnings(tab).sorted() == [("A1", is_can), ("A2", false), ("A3", is_can)]
}

test "each match shows its range, its drawers and its loads" {
  tab = open_with_few_parts("/?wanted=3k&error=2&volts=6")
  expect tab.texts(css("#allowed")) == ["Has to stay within 2.94 kΩ to 3.06 kΩ"]
  expect listed(tab)[..3] == ["1 kΩ + 2 kΩ", "6 kΩ ∥ 6 kΩ", "1 kΩ + 1 kΩ + 1 kΩ"]
  expect tab.texts(css(".range"))[..2] == ["2.97 kΩ to 3.03 kΩ", "2.94 kΩ to 3.06 kΩ"]
  expect tab.texts(css(".offsets"))[..2] == ["−1% to +1%", "−2% to +2%"]
  expect tab.texts(css(".needs .drawer-tag"))[..4] == ["A1", "A2", "A10", "A1"]
  expect tab.texts(css(".needs strong"))[..4] == ["1 × 1 kΩ", "1 × 2 kΩ", "2 × 6 kΩ", "3 × 1 kΩ"]
  expect tab.texts(css(".stock"))[..3] == ["3 in stock", "Your last one", "Your last 2"]

  // At its lowest, a 6 kΩ ±2% is 5.88 kΩ, which takes 6.122 mW at 6 V.
  expect tab.texts(css(".load"))[2] == "Bears up to 6.13 mW of its 125 mW, and 6 V of its 150 V"
}

test "a match says which parts to look for, and warns of a can's polarity" {
  tab = open_with_few_parts("/?kind=capacitor&wanted=47u&error=25&volts=9")
  expect tab.texts(css(".scale span")) == ["−25%", "47 µF", "+25%"]
  expect tab.texts(css(".needs"))[0].contains("1 × 47 µF ±20%, small can")
  expect tab.texts(css(".needs small"))
    == ["Bears up to 9 V of its 10 V", "Mind its polarity: the stripe marks the minus side."]
  tab.type("Value or marking", "100n")
  expect tab.texts(css(".needs small")) == ["Bears up to 9 V of its 50 V"]
}

test "the band shows where the range lies in the request" {
  tab = open_with_few_parts("/?wanted=1k25&error=25&parts=1")
  expect tab.texts(css(".offsets")) == ["−20.8% to −19.2%"]

  // The track runs from −25% to +25%, so each percent of error is two of its width.
  expect tab.attribute(css(".band"), "style") == "left: 8.4%; width: 3.2%;"
}
