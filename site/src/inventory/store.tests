import test_tabs { BrowserTab, css, open_tab, wait }
import ../helpers { open_with_few_parts }

with test_tabs

fn listed(tab: BrowserTab) -> List<Text> { tab.texts(css(".match h3")) }

fn first_stock(tab: BrowserTab) -> Text { tab.texts(css(".stock"))[0] }

test "parts that are taken leave the drawers, and the shortlist" {
  tab = open_with_few_parts("/?wanted=3k")
  tab.click("Take 1 kΩ + 2 kΩ")
  expect tab.is_visible("Took 1 from A1, 1 from A2.")
  expect listed(tab) == ["6 kΩ ∥ 6 kΩ"]
  tab.reload()
  expect listed(tab) == ["6 kΩ ∥ 6 kΩ"] and tab.texts(css(".bare .label")) == ["A2"]
}

test "a double click takes parts once" {
  tab = open_with_few_parts("/?wanted=1k")
  tab.double_click("Take 1 kΩ")
  expect first_stock(tab) == "2 in stock"
}

test "Undo puts parts back, a step at a time" {
  tab = open_with_few_parts("/?wanted=1k")
  expect tab.is_disabled("Undo the last change")
  for _ in 0..2 {
    tab.click("Take 1 kΩ")
    wait(1s)
  }

  expect first_stock(tab) == "Your last one" and tab.count(css(".toast")) == 1
  tab.click(css(".toast button", text: "Undo"))
  expect first_stock(tab) == "2 in stock"
  tab.click("Undo the last change")
  expect first_stock(tab) == "3 in stock" and tab.is_disabled("Undo the last change")
}

test "two tabs share the drawers, and neither can undo the other's work" {
  first = open_with_few_parts("/?wanted=1k")
  second = open_tab("/?wanted=1k")
  first.click("Take 1 kΩ")
  expect first.count(css(".toast")) == 1
  second.click("Take 1 kΩ")
  expect first_stock(first) == "Your last one" and first_stock(second) == "Your last one"
  expect first.is_disabled("Undo the last change") and first.count(css(".toast")) == 0
}
