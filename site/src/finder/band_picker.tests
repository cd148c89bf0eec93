import test_tabs { css }
import ../helpers { open_with_few_parts }

test "bands are picked one at a time, and a seventh starts over" with test_tabs {
  tab = open_with_few_parts()
  tab.click("Add orange")
  expect tab.is_visible("Keep going: a resistor has at least three bands.")
  for color in ["black", "red", "gold"] { tab.click("Add {color}") }
  expect tab.value("Value or marking") == "orange black red gold"
  expect tab.texts(css("#reading strong")) == ["3 kΩ"]
  for color in ["red", "red", "blue"] { tab.click("Add {color}") }
  expect tab.value("Value or marking") == "blue"
  tab.click("Start over")
  expect tab.value("Value or marking") == ""
}

test "each swatch shows its own band's paint" with test_tabs {
  tab = open_with_few_parts()
  for band in Band.all {
    rgb = [1, 3, 5].map(at => "{band.paint[at..at + 2].parse_digits(16) else -1}").join(", ")
    expect tab.attribute("Add {band.name}", "style") == "background-color: rgb({rgb});"
  }
}
