import test_tabs { BrowserTab, css, open_tab, wait }
import ./helpers {
  choose_file, column, expect_tied_units, labels, listed, open_list, open_with_drawers,
  open_with_few_parts, stock_of,
}

with test_tabs

test "the first screen makes 4k7 out of the sample drawers, which have run out of it" {
  tab = open_tab("/")
  expect tab.is_visible("No single part passes.")
  expect listed(tab)[..2] == ["6.8 kΩ ∥ 15 kΩ", "1 kΩ + 1.5 kΩ + 2.2 kΩ"]
  tab.click("Show more triples")
  expect listed(tab).size == 11
  tab.click("Show fewer triples")
  expect listed(tab).size == 4
}

test "README.md's search goes as it says" {
  tab = open_tab("/?wanted=&error=&volts=")
  tab.type("Value or marking", "4k7")
  expect tab.texts(css("#reading strong")) == ["4.7 kΩ"]
  tab.type("Allowed error", "2")
  tab.type("Voltage across it", "5")
  expect listed(tab)[0] == "6.8 kΩ ∥ 15 kΩ"
  expect tab.texts(css(".needs .drawer-tag"))[..2] == ["C5", "D1"]
  expect tab.texts(css(".range"))[0] == "4.6321 kΩ to 4.7257 kΩ"
  tab.click("Take 6.8 kΩ ∥ 15 kΩ")
  expect stock_of(tab, ["C5", "D1"]) == ["1", "5"]
  tab.click("Undo the last change")
  expect stock_of(tab, ["C5", "D1"]) == ["2", "6"]
}

test "README.md's file imports as it says" {
  tab = open_tab("/?show=drawers")
  file = """
    drawer,kind,value,tolerance,count,package,voltage
    A1,resistor,4k7,5%,20,axial 1/4 W,
    A2,resistor,10k,1%,50,0805,
    B1,capacitor,100n,10%,12,ceramic disc,50 V
    B2,capacitor,47 µF,20%,3,small can,16 V
    """
  choose_file(tab, file)
  expect tab.texts(css("dialog p, dialog li"))
    == ["48 drawers will go, and 4 will come from the file."]
  tab.click("Replace my drawers")
  expect labels(tab) == ["A1", "A2", "B1", "B2"] and column(tab, 7) == ["20", "50", "12", "3"]
  expect tab.texts(css(".contents strong")) == ["4.7 kΩ", "10 kΩ", "100 nF", "47 µF"]
}

test "every way of writing a value gives the same shortlist" {
  set_time_limit(120s)
  tab = open_tab("/")
  first = tab.texts(css(".results"))
  for spelling in ["4.7 kΩ", "4700", "472", "4701", "4K7K", "yellow violet red gold"] {
    tab.type("Value or marking", "1k")
    expect tab.texts(css(".results")) != first
    tab.type("Value or marking", spelling)
    expect tab.texts(css(".results")) == first
  }
}

test "the same goes for capacitors, and for resistors with other kinds of marking" {
  set_time_limit(120s)
  (address, best, spellings): (Str, Str, List<Str>) = each(
    (
      "kind=capacitor&error=10&wanted=100n",
      "100 nF",
      ["0.1 µF", ".1", "u1", "104", "104K", "2A104J", "100nK63"],
    ),
    ("kind=capacitor&error=5&wanted=32p", "10 pF ∥ 22 pF", ["32", "0,032 nF", "320J", "32 pF 50V"]),
    (
      "error=1&wanted=15k",
      "15 kΩ",
      ["18C", "153", "1502", "0M015", "15,000", "brown green black red brown"],
    ),
    (
      "error=5&volts=0.5&wanted=0R5",
      "1 Ω ∥ 1 Ω",
      ["R5", "500 mΩ", "0,5", "green black silver gold"],
    ),
  )
  tab = open_tab("/?parts=2&{address}")
  first = tab.texts(css(".results"))
  expect listed(tab)[0] == best
  for spelling in spellings {
    tab.type("Value or marking", "")
    expect listed(tab) == []
    tab.type("Value or marking", spelling)
    expect tab.texts(css(".results")) == first
  }
}

test "a field that can't be read empties the shortlist, and says why" {
  tab = open_with_few_parts("/?wanted=3k")
  expect listed(tab).size > 0
  (field, problem) = each(
    ("Value or marking", "That doesn't read as a resistor's value."),
    ("Allowed error", "Give a percentage below 100."),
    ("Voltage across it", "Give volts, such as 3.3."),
    ("Height", "Give a length above 0, or leave it blank for no limit."),
  )
  tab.type(field, "-3")
  expect tab.is_visible(problem) and listed(tab) == []
}

test "a request outlasts a reload, even when it's half filled" {
  tab = open_tab("/")
  tab.type("Value or marking", "10 nF")
  tab.type("Allowed error", "")
  wait(1s)
  tab.reload()
  expect tab.value("Value or marking") == "10 nF" and tab.value("Allowed error") == ""
  expect tab.texts(css("#reading strong")) == ["10 nF"]
}

test "both screens fit a phone" {
  tab = open_with_few_parts("/?wanted=orange black red gold&length=20")
  tab.resize(360, 740)
  expect listed(tab).size > 0 and not tab.overflows_horizontally(css("html"))
  tab.click("Your drawers")
  expect tab.is_visible("Add a drawer") and not tab.overflows_horizontally(css("html"))
}

test "no line can end between a number and its unit, on a card or in an import's question" {
  tab = open_with_few_parts("/?wanted=2k5&error=1.2&length=30")
  for part in ["header", ".picture figure", ".range", ".needs"] {
    expect_tied_units(tab, ".match:first-of-type {part}")
  }

  tab.click("Your drawers")
  file = "drawer,value,tolerance,count,package\nZ1,104 K,1%,5,axial 1 W\nZ2,470,1%,5,axial 1 W"
  choose_file(tab, file)
  expect_tied_units(tab, ".findings ul")
}

// The body carries the background, and the window behind it has another color.
fn expect_background_to_fill(tab: BrowserTab, width: Int, height: Int) {
  tab.resize(width, height)
  body = tab.bounding_box(css("body"))
  expect body.x <= 0.0 and body.y <= 0.0
  expect body.x + body.width >= F64(width) and body.y + body.height >= F64(height)
}

test "the background fills the window when there are only a few drawers" {
  expect_background_to_fill(open_with_few_parts("/?show=drawers"), 1280, 800)
}

test "the background fills any window, on any screen, with or without drawers" {
  set_time_limit(120s)
  address = each("/?show=drawers", "/?wanted=", "/?show=repair")
  tab = if each(true, false) {
    open_with_few_parts(address)
  } else {
    open_with_drawers("drawer,value,count,package", address)
  }

  for (width, height) in [(1920, 2000), (1280, 800), (360, 1600)] {
    expect_background_to_fill(tab, width, height)
  }
}

test "random use never breaks the page" {
  set_time_limit(120s)
  open_with_few_parts(each("/?wanted=3k", "/?show=drawers")).run_random_steps(60)
}

test "random use never breaks the repair list" {
  set_time_limit(120s)
  open_list([("68u", "+80/-20", 1), ("100u", "20", 3)]).run_random_steps(40)
}
