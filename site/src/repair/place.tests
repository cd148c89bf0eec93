import test_tabs { BrowserTab, css, open_tab }
import ../helpers { add_line, listed, places_in }

with test_tabs

const pair = "6.8 kΩ ∥ 15 kΩ"
const its_range = "4.6321 kΩ to 4.7257 kΩ"

// The first drawing's captions, and the first range.
fn first_figures(tab: BrowserTab) -> List<Text> {
  tab.texts(css(".placed > text"))[..2] + tab.texts(css(".range"))[..1]
}

fn gaps(tab: BrowserTab) -> List<Text> { tab.texts(css(".footprint figcaption")) }

test "a place shows what its card did, but no gap once its taken parts don't fit" {
  tab = open_tab("/?wanted=4k7&error=2&volts=5&length=7&width=5")
  on_card = first_figures(tab)
  expect listed(tab)[0] == pair and on_card == ["C5 6.8 kΩ", "D1 15 kΩ", its_range]
  expect tab.texts(css(".offsets"))[0] == "−1.45% to +0.55%" and gaps(tab)[0] == "Covers 6.5 × 5 mm"

  add_line(tab, "4k7", "2")
  tab.click("Repair list")
  expect places_in(tab) == [pair] and first_figures(tab) == on_card
  expect tab.texts(css(".offsets")) == [", −1.45% to +0.55%"] and gaps(tab) == ["Covers 6.5 × 5 mm"]

  tab.click("Take all")
  tab.click("Edit line 1")
  tab.type("Width", "4")
  tab.click("Save")
  expect first_figures(tab) == on_card and gaps(tab) == []
  expect tab.texts(css(".broken")) == ["Doesn't meet this line's limits now: space."]
}

test "a card and a place draw the gap if it has a length or a width, but not just a height" {
  (side, is_drawn) = each(("length=7", true), ("width=5", true), ("height=5", false))
  tab = open_tab("/?{side}")
  expect listed(tab)[0] == pair and gaps(tab).is_empty() != is_drawn
  add_line(tab, "4k7", "2")
  tab.click("Repair list")
  expect places_in(tab) == [pair] and gaps(tab).is_empty() != is_drawn
}
