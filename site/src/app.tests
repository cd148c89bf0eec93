import test_tabs { BrowserTab, css, open_tab, wait }
import ./helpers {
  choose_file, expect_tied_units, listed, open_list, open_with_drawers, open_with_few_parts,
}

with test_tabs

test "the first screen makes 4k7 out of the sample drawers, which have run out of it" {
  tab = open_tab("/")
  expect tab.is_visible("No single part passes.")
  expect listed(tab)[..2] == ["6.8 kΩ ∥ 15 kΩ", "1 kΩ + 1.5 kΩ + 2.2 kΩ"]
  tab.click("Show more triples")
  expect listed(tab).size == 11
  tab.click("Show fewer triples")
  expect listed(tab).size == 4
}

test "each match shows its range, its drawers and its loads" {
  tab = open_with_few_parts("/?wanted=3k&error=2&volts=6")
  expect tab.texts(css("#allowed")) == ["Has to stay within 2.94 kΩ to 3.06 kΩ"]
  expect listed(tab)[..3] == ["1 kΩ + 2 kΩ", "6 kΩ ∥ 6 kΩ", "1 kΩ + 1 kΩ + 1 kΩ"]
  expect tab.texts(css(".range"))[..2] == ["2.97 kΩ to 3.03 kΩ", "2.94 kΩ to 3.06 kΩ"]
  expect tab.texts(css(".offsets"))[..2] == ["−1% to +1%", "−2% to +2%"]
  expect tab.texts(css(".needs .drawer-tag"))[..4] == ["A1", "A2", "A10", "A1"]
  expect tab.texts(css(".needs strong"))[..4] == ["1 × 1 kΩ", "1 × 2 kΩ", "2 × 6 kΩ", "3 × 1 kΩ"]
  expect tab.texts(css(".stock"))[..3] == ["3 in stock", "Your last one", "Your last 2"]

  // At its lowest, a 6 kΩ ±2% is 5.88 kΩ, which takes 6.122 mW at 6 V.
  expect tab.texts(css(".load"))[2] == "Bears up to 6.13 mW of its 125 mW, and 6 V of its 150 V"
}

test "a match says which parts to look for, and warns of a can's polarity" {
  tab = open_with_few_parts("/?kind=capacitor&wanted=47u&error=25&volts=9")
  expect tab.texts(css(".scale span")) == ["−25%", "47 µF", "+25%"]
  expect tab.texts(css(".needs"))[0].contains("1 × 47 µF ±20%, small can")
  expect tab.texts(css(".needs small"))
    == ["Bears up to 9 V of its 10 V", "Mind its polarity: the stripe marks the minus side."]
  tab.type("Value or marking", "100n")
  expect tab.texts(css(".needs small")) == ["Bears up to 9 V of its 50 V"]
}

test "the band shows where the range lies in the request" {
  tab = open_with_few_parts("/?wanted=1k25&error=25&parts=1")
  expect tab.texts(css(".offsets")) == ["−20.8% to −19.2%"]

  // The track runs from −25% to +25%, so each percent of error is two of its width.
  expect tab.attribute(css(".band"), "style") == "left: 8.4%; width: 3.2%;"
}

test "every way of writing a value gives the same shortlist" {
  set_time_limit(120s)
  tab = open_tab("/")
  first = tab.texts(css(".results"))
  for spelling in ["4.7 kΩ", "4700", "472", "4701", "4K7K", "yellow violet red gold"] {
    tab.type("Value or marking", "1k")
    expect tab.texts(css(".results")) != first
    tab.type("Value or marking", spelling)
    expect tab.texts(css(".results")) == first
  }
}

test "the same goes for capacitors, and for resistors with other kinds of marking" {
  set_time_limit(120s)
  (address, best, spellings): (Str, Str, List<Str>) = each(
    (
      "kind=capacitor&error=10&wanted=100n",
      "100 nF",
      ["0.1 µF", ".1", "u1", "104", "104K", "2A104J", "100nK63"],
    ),
    ("kind=capacitor&error=5&wanted=32p", "10 pF ∥ 22 pF", ["32", "0,032 nF", "320J", "32 pF 50V"]),
    (
      "error=1&wanted=15k",
      "15 kΩ",
      ["18C", "153", "1502", "0M015", "15,000", "brown green black red brown"],
    ),
    (
      "error=5&volts=0.5&wanted=0R5",
      "1 Ω ∥ 1 Ω",
      ["R5", "500 mΩ", "0,5", "green black silver gold"],
    ),
  )
  tab = open_tab("/?parts=2&{address}")
  first = tab.texts(css(".results"))
  expect listed(tab)[0] == best
  for spelling in spellings {
    tab.type("Value or marking", "")
    expect listed(tab) == []
    tab.type("Value or marking", spelling)
    expect tab.texts(css(".results")) == first
  }
}

test "each limit narrows the shortlist" {
  tab = open_with_few_parts("/?wanted=3k&error=5&parts=2")
  expect listed(tab) == ["3 kΩ", "1 kΩ + 2 kΩ", "6 kΩ ∥ 6 kΩ"]
  tab.type("Length", "6.5")
  tab.type("Width", "2.5")
  expect listed(tab) == ["3 kΩ", "6 kΩ ∥ 6 kΩ"]
  tab.type("Height", "2")
  expect listed(tab) == ["6 kΩ ∥ 6 kΩ"]
  tab.type("Voltage across it", "28")
  expect listed(tab) == []
  tab.type("Voltage across it", "27")
  expect listed(tab) == ["6 kΩ ∥ 6 kΩ"]
  tab.click("At most 1 part")
  expect listed(tab) == []
}

test "a value that only suits the other kind of part switches to it" {
  tab = open_with_few_parts("/?error=10")
  tab.type("Value or marking", "0.2 uF")
  expect tab.attribute("Capacitor", "aria-pressed") == "true"
  expect listed(tab) == ["100 nF ∥ 100 nF"]
  tab.click("Resistor")
  expect tab.is_visible("That doesn't read as a resistor's value.") and listed(tab) == []
}

test "a capacitor's marking isn't taken for a resistor's because of how it starts" {
  tab = open_with_few_parts("/?kind=capacitor&wanted=")
  tab.type("Value or marking", "2G104J")
  expect tab.texts(css("#reading strong")) == ["100 nF"]
}

test "a marking with several meanings offers the others" {
  tab = open_tab("/?wanted=100")
  expect tab.texts(css("#reading strong")) == ["100 Ω"]
  expect tab.texts(css(".suggestions button")) == ["10 Ω", "100 pF"]
  tab.click("100 pF")
  expect tab.texts(css(".results h2")) == ["100 pF ±2%"]
}

test "five colors offer what they'd be if they were held backward" {
  tab = open_with_few_parts("/?wanted=brown brown black black brown")
  expect tab.texts(css("#reading strong")) == ["110 Ω"]
  expect tab.texts(css(".suggestions button")) == ["1 kΩ"]
  tab.click(css(".suggestions button"))
  expect listed(tab)[0] == "1 kΩ"
}

test "a field that can't be read empties the shortlist, and says why" {
  tab = open_with_few_parts("/?wanted=3k")
  expect listed(tab).size > 0
  (field, problem) = each(
    ("Value or marking", "That doesn't read as a resistor's value."),
    ("Allowed error", "Give a percentage below 100."),
    ("Voltage across it", "Give volts, such as 3.3."),
    ("Height", "Give a length above 0, or leave it blank for no limit."),
  )
  tab.type(field, "-3")
  expect tab.is_visible(problem) and listed(tab) == []
}

test "a search's voltage can't have a comma before three digits" {
  tab = open_with_few_parts("/?wanted=3k")
  tab.type("Voltage across it", each("6,300 V", "1,000 V"))
  expect tab.is_visible("Give volts, such as 3.3.") and listed(tab) == []
  tab.type("Voltage across it", "6,30 V")
  expect listed(tab).size > 0
}

test "a search's allowed error may be a bare number below 1" {
  tab = open_with_few_parts("/?wanted=1k")
  tab.type("Allowed error", "0.5")
  expect tab.texts(css(".results h2")) == ["1 kΩ ±0.5%"]
}

test "a request outlasts a reload, even when it's half filled" {
  tab = open_tab("/")
  tab.type("Value or marking", "10 nF")
  tab.type("Allowed error", "")
  wait(1s)
  tab.reload()
  expect tab.value("Value or marking") == "10 nF" and tab.value("Allowed error") == ""
  expect tab.texts(css("#reading strong")) == ["10 nF"]
}

test "a marking's tolerance is offered, but doesn't change the request by itself" {
  tab = open_with_few_parts("/?kind=capacitor")
  tab.type("Value or marking", "104K")
  expect tab.value("Allowed error") == "2" and listed(tab) == []
  tab.click("Allow its marked ±10%")
  expect tab.value("Allowed error") == "10" and listed(tab)[0] == "100 nF"
  expect not tab.is_visible("Allow its marked ±10%")
}

test "a lopsided marking offers both of its sides, and until then finds what its value does" {
  tab = open_tab("/?kind=capacitor&wanted=100n&error=20")
  plain = tab.texts(css(".results"))
  tab.type("Value or marking", "104Z")
  expect tab.value("Allowed error") == "20" and tab.texts(css(".results")) == plain
  tab.click("Allow its marked +80/−20%")
  expect tab.value("Allowed error") == "+80/-20"
  expect tab.texts(css("#allowed")) == ["Has to stay within 80 nF to 180 nF"]
  expect not tab.is_visible("Allow its marked +80/−20%")
}

test "each example finds something" {
  set_time_limit(120s)
  tab = open_tab("/")
  tab.click(each("104K", "330 nF", "18C", "green brown brown gold"))
  expect listed(tab).size > 0
}

test "both screens fit a phone" {
  tab = open_with_few_parts("/?wanted=orange black red gold&length=20")
  tab.resize(360, 740)
  expect listed(tab).size > 0 and not tab.overflows_horizontally(css("html"))
  tab.click("Your drawers")
  expect tab.is_visible("Add a drawer") and not tab.overflows_horizontally(css("html"))
}

test "no line can end between a number and its unit, on a card or in an import's question" {
  tab = open_with_few_parts("/?wanted=2k5&error=1.2&length=30")
  for part in ["header", ".picture figure", ".range", ".needs"] {
    expect_tied_units(tab, ".match:first-of-type {part}")
  }

  tab.click("Your drawers")
  file = "drawer,value,tolerance,count,package\nZ1,104 K,1%,5,axial 1 W\nZ2,470,1%,5,axial 1 W"
  choose_file(tab, file)
  expect_tied_units(tab, ".findings ul")
}

// The body carries the background, and the window behind it has another color.
fn expect_background_to_fill(tab: BrowserTab, width: Int, height: Int) {
  tab.resize(width, height)
  body = tab.bounding_box(css("body"))
  expect body.x <= 0.0 and body.y <= 0.0
  expect body.x + body.width >= F64(width) and body.y + body.height >= F64(height)
}

test "the background fills the window when there are only a few drawers" {
  expect_background_to_fill(open_with_few_parts("/?show=drawers"), 1280, 800)
}

test "the background fills any window, on any screen, with or without drawers" {
  set_time_limit(120s)
  address = each("/?show=drawers", "/?wanted=", "/?show=repair")
  tab = if each(true, false) {
    open_with_few_parts(address)
  } else {
    open_with_drawers("drawer,value,count,package", address)
  }

  for (width, height) in [(1920, 2000), (1280, 800), (360, 1600)] {
    expect_background_to_fill(tab, width, height)
  }
}

test "random use never breaks the page" {
  set_time_limit(120s)
  open_with_few_parts(each("/?wanted=3k", "/?show=drawers")).run_random_steps(60)
}

test "random use never breaks the repair list" {
  set_time_limit(120s)
  open_list([("68u", "+80/-20", 1), ("100u", "20", 3)]).run_random_steps(40)
}
