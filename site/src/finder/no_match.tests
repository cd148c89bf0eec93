import test_tabs { css, open_tab }
import ../helpers { listed, open_with_drawers, open_with_few_parts, reasons }

with test_tabs

test "it offers the least error that would do" {
  // The 3 kΩ ±5% alone would need 8.07%. Its 1% rivals reach down to 2.97 kΩ, which is 4.2% short.
  tab = open_with_few_parts("/?wanted=3k1&error=1&parts=2")
  expect reasons(tab)[0] == "The closest that you can get is within 4.2%."
  tab.click("Allow ±4.2%")
  expect listed(tab) == ["1 kΩ + 2 kΩ"]
  tab.type("Allowed error", "4.19")
  expect listed(tab) == []
}

test "it offers more parts, or more space" {
  (address, remedy) = each(
    ("parts=1", "Allow three parts"),
    ("height=1", "Lift the space limit"),
    ("length=1", "Lift the space limit"),
    ("width=1", "Lift the space limit"),
  )
  tab = open_with_few_parts("/?wanted=3k&error=1&{address}")
  tab.click(remedy)
  expect listed(tab)[0] == "1 kΩ + 2 kΩ"
}

test "it says when the voltage is in the way, and offers no way round that" {
  tab = open_with_few_parts("/?kind=capacitor&wanted=47u&error=20&volts=12")
  expect reasons(tab) == ["You have the value, but 12 V across it would overload a part."]
  expect tab.count(css(".no-match button")) == 0
}

test "it says when nothing is near, or there's nothing to search" {
  tab = open_tab("/?wanted=1G")
  expect tab.has_text(css(".no-match"), "Easing any one limit wouldn't be enough")
  tab.click("Empty them and enter my own")
  tab.click("Find a value")
  expect tab.has_text(css(".no-match"), "You have no resistors in stock.")
}

test "an empty drawer doesn't count as stock" {
  tab = open_with_drawers("drawer,value,count,package\nA1,1k 1%,0,axial 1/4 W", "/?wanted=1k")
  expect tab.has_text(css(".no-match"), "You have no resistors in stock.")
}

test "it doesn't blame the space when the parts would fit, though not in one line" {
  // Two of these 2 × 1.25 mm chips lie side by side, and the third goes across their ends.
  drawers = "drawer,value,count,package\nA1,1k 1%,3,0805"
  tab = open_with_drawers(drawers, "/?wanted=3k&length=3.25&width=2.5")
  expect listed(tab) == ["1 kΩ + 1 kΩ + 1 kΩ"]
  expect tab.texts(css(".footprint figcaption")) == ["Covers 3.25 × 2.5 mm"]
  tab.type("Length", "3.24")
  expect reasons(tab)
    == ["The closest that you can get is within 34%.", "It can be done, but not in that space."]
}
