import test_tabs { BrowserTab, css }
import ../helpers { open_with_few_parts }
import ../rules/examples { resistor }

with test_tabs

fn open_drawers(tab: BrowserTab) -> List<Text> { tab.texts(css(".open .label, .open .wanted")) }

test "the drawers are in the order of their labels" {
  tab = open_with_few_parts()
  expect tab.texts(css(".wall .label")) == ["A1", "A2", "A3", "A10", "B1", "B2"]
  expect tab.texts(css(".wall .holds")) == ["1k", "2k", "3k", "6k", "100n", "47µ"]
}

test "the open drawers follow the match that's pointed at, and then the new shortlist" {
  tab = open_with_few_parts("/?wanted=3k")
  expect open_drawers(tab) == ["A1", "×1", "A2", "×1"]
  tab.hover(css(".match[aria-label='6 kΩ ∥ 6 kΩ']"))
  expect open_drawers(tab) == ["A10", "×2"] and tab.texts(css("aside > p")) == ["For 6 kΩ ∥ 6 kΩ"]
  tab.type("Value or marking", "1k")
  expect open_drawers(tab) == ["A1", "×1"]
  tab.type("Value or marking", "")
  expect open_drawers(tab) == []
}

test "a tall cabinet shows the rows around the open drawers" {
  drawers = List.filled_by(66, at => (at, Drawer { label: "", part: resistor("1k"), count: 1 }))
  picks = [2, 30].map(id => Pick { id, part: resistor("1k") })
  expect rows_near(drawers, picks).map(it => it.0)
    == List.filled_by(12, at => at) + List.filled_by(18, at => 24 + at)
  expect rows_near(drawers, []).size == 66 and rows_near(drawers[..60], picks).size == 60
}
