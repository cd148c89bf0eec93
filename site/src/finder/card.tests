import test_tabs { BrowserTab, css, open_tab }
import ../helpers { open_with_drawers }
import ../rules/part { Package }

with test_tabs

// Each drawer that the cards name, and whether its row has the warning.
fn warnings(tab: BrowserTab) -> List<(Text, Bool)> {
  tab.texts(css(".needs li")).map(row => (row.first_bytes(2), row.contains("Mind its polarity")))
}

test "each of the sample's cans warns of its polarity, and a chip of such a value doesn't" {
  (value, drawer, is_can) =
    each(("470u", "H6", true), ("100u", "H5", true), ("10u", "H2", true), ("22u", "H3", false))
  tab = open_tab("/?kind=capacitor&wanted={value}&error=20&volts=5")
  expect warnings(tab)[0] == (drawer, is_can)
}

test "in a triple, the warning is on every can and on nothing else, whatever the package" {
  package = each(Package.all.filter(it => it.suits(:capacitor)))
  tab = open_with_drawers(
    """
      drawer,kind,value,tolerance,count,package,voltage
      A1,capacitor,1u,1%,1,{package.label},50
      A2,capacitor,2u,1%,1,film box,50
      A3,capacitor,4u,1%,1,{package.label},50
      """,
    "/?kind=capacitor&wanted=7u",
  )
  is_can = package.label.ends_with(" can")
  expect warnings(tab).sorted() == [("A1", is_can), ("A2", false), ("A3", is_can)]
}
