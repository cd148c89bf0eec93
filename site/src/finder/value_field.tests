import test_tabs { BrowserTab, css, open_tab }
import ../helpers { listed, open_with_drawers, open_with_few_parts, whole_milliohms }

with test_tabs

const megohms = """
  drawer,value,count,package
  A1,1M5 1%,5,1206
  A2,4M7 1%,5,1206
  """

fn offered(tab: BrowserTab) -> List<Text> { tab.texts(css(".suggestions button")) }

fn chosen_kind(tab: BrowserTab) -> Text { tab.texts(css(".heading [aria-pressed=true]"))[0] }

test "a fraction of a milliohm finds nothing, says why, and offers the megohms" {
  (text, others): (Str, List<Text>) = each(("1.5 mΩ", ["1.5 MΩ"]), ("4m7", ["4.7 MΩ", "4700 µF"]))
  tab = open_with_drawers(megohms, "/?wanted=")
  tab.type("Value or marking", text)
  expect chosen_kind(tab) == "Resistor" and listed(tab) == []
  expect tab.texts(css("#reading")) == [whole_milliohms] and offered(tab) == others
  tab.click(css(".suggestions button", text: others[0]))
  expect listed(tab) == others[..1]
}

test "with Capacitor chosen, a small m is still millifarads, and the kind stays" {
  tab = open_with_drawers(megohms, "/?kind=capacitor&wanted=")
  tab.type("Value or marking", "4m7")
  expect tab.texts(css("#reading strong")) == ["4700 µF"] and offered(tab) == ["4.7 MΩ"]
  tab.type("Value or marking", "1.5 mΩ")
  expect chosen_kind(tab) == "Capacitor" and tab.texts(css("#reading")) == [whole_milliohms]
  tab.click(css(".suggestions button"))
  expect listed(tab) == ["1.5 MΩ"]
}

test "a code that may be plain ohms, or a value that may end in a voltage, offers that" {
  tab = open_with_drawers(megohms, "/?wanted=")
  markings: List<(Str, Str, List<Text>)> = [
    ("47E", "3.01 MΩ", ["47 Ω"]),
    ("4700J", "470 Ω", ["4.7 kΩ", "4.7 nF"]),
    ("470J", "47 Ω", ["470 Ω", "47 pF"]),
    ("472J", "4.7 kΩ", ["4.7 nF"]),
    ("10u16", "10.16 µF", ["10 µF"]),
  ]
  for (text, taken, others) in markings {
    tab.click("Resistor")
    tab.type("Value or marking", text)
    expect tab.texts(css("#reading strong")) == [taken] and offered(tab) == others
  }
}

test "104K100 is 100 nF on a capacitor, and 104.1 kΩ on a resistor" {
  tab = open_with_few_parts("/?kind=capacitor&wanted=100n&error=10")
  plain = tab.texts(css(".results"))
  tab.type("Value or marking", "104K100")
  expect chosen_kind(tab) == "Capacitor" and tab.texts(css(".results")) == plain
  expect listed(tab) == ["100 nF"]
  tab.click("Resistor")
  tab.type("Value or marking", "104K100")
  expect chosen_kind(tab) == "Resistor" and tab.texts(css("#reading strong")) == ["104.1 kΩ"]
}

test "a value that only suits the other kind of part switches to it" {
  tab = open_with_few_parts("/?error=10")
  tab.type("Value or marking", "0.2 uF")
  expect tab.attribute("Capacitor", "aria-pressed") == "true"
  expect listed(tab) == ["100 nF ∥ 100 nF"]
  tab.click("Resistor")
  expect tab.is_visible("That doesn't read as a resistor's value.") and listed(tab) == []
}

test "a capacitor's marking isn't taken for a resistor's because of how it starts" {
  tab = open_with_few_parts("/?kind=capacitor&wanted=")
  tab.type("Value or marking", "2G104J")
  expect tab.texts(css("#reading strong")) == ["100 nF"]
}

test "a marking with several meanings offers the others" {
  tab = open_tab("/?wanted=100")
  expect tab.texts(css("#reading strong")) == ["100 Ω"]
  expect offered(tab) == ["10 Ω", "100 pF"]
  tab.click("100 pF")
  expect tab.texts(css(".results h2")) == ["100 pF ±2%"]
}

test "five colors offer what they'd be if they were held backward" {
  tab = open_with_few_parts("/?wanted=brown brown black black brown")
  expect tab.texts(css("#reading strong")) == ["110 Ω"]
  expect offered(tab) == ["1 kΩ"]
  tab.click(css(".suggestions button"))
  expect listed(tab)[0] == "1 kΩ"
}

test "a marking's tolerance is offered, but doesn't change the request by itself" {
  tab = open_with_few_parts("/?kind=capacitor")
  tab.type("Value or marking", "104K")
  expect tab.value("Allowed error") == "2" and listed(tab) == []
  tab.click("Allow its marked ±10%")
  expect tab.value("Allowed error") == "10" and listed(tab)[0] == "100 nF"
  expect not tab.is_visible("Allow its marked ±10%")
}

test "a lopsided marking offers both of its sides, and until then finds what its value does" {
  tab = open_tab("/?kind=capacitor&wanted=100n&error=20")
  plain = tab.texts(css(".results"))
  tab.type("Value or marking", "104Z")
  expect tab.value("Allowed error") == "20" and tab.texts(css(".results")) == plain
  tab.click("Allow its marked +80/−20%")
  expect tab.value("Allowed error") == "+80/-20"
  expect tab.texts(css("#allowed")) == ["Has to stay within 80 nF to 180 nF"]
  expect not tab.is_visible("Allow its marked +80/−20%")
}

test "each example finds something" {
  set_time_limit(120s)
  tab = open_tab("/")
  tab.click(each("104K", "330 nF", "18C", "green brown brown gold"))
  expect listed(tab).size > 0
}
