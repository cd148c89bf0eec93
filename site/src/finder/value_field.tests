import test_tabs { BrowserTab, css }
import ../helpers { listed, open_with_drawers, open_with_few_parts, whole_milliohms }

with test_tabs

const megohms = """
  drawer,value,count,package
  A1,1M5 1%,5,1206
  A2,4M7 1%,5,1206
  """

fn offered(tab: BrowserTab) -> List<Text> { tab.texts(css(".suggestions button")) }

fn chosen_kind(tab: BrowserTab) -> Text { tab.texts(css(".heading [aria-pressed=true]"))[0] }

test "a fraction of a milliohm finds nothing, says why, and offers the megohms" {
  (text, others): (Str, List<Text>) = each(("1.5 mΩ", ["1.5 MΩ"]), ("4m7", ["4.7 MΩ", "4700 µF"]))
  tab = open_with_drawers(megohms, "/?wanted=")
  tab.type("Value or marking", text)
  expect chosen_kind(tab) == "Resistor" and listed(tab) == []
  expect tab.texts(css("#reading")) == [whole_milliohms] and offered(tab) == others
  tab.click(css(".suggestions button", text: others[0]))
  expect listed(tab) == others[..1]
}

test "with Capacitor chosen, a small m is still millifarads, and the kind stays" {
  tab = open_with_drawers(megohms, "/?kind=capacitor&wanted=")
  tab.type("Value or marking", "4m7")
  expect tab.texts(css("#reading strong")) == ["4700 µF"] and offered(tab) == ["4.7 MΩ"]
  tab.type("Value or marking", "1.5 mΩ")
  expect chosen_kind(tab) == "Capacitor" and tab.texts(css("#reading")) == [whole_milliohms]
  tab.click(css(".suggestions button"))
  expect listed(tab) == ["1.5 MΩ"]
}

test "a code that may be plain ohms, or a value that may end in a voltage, offers that" {
  tab = open_with_drawers(megohms, "/?wanted=")
  markings: List<(Str, Str, List<Text>)> = [
    ("47E", "3.01 MΩ", ["47 Ω"]),
    ("4700J", "470 Ω", ["4.7 kΩ", "4.7 nF"]),
    ("470J", "47 Ω", ["470 Ω", "47 pF"]),
    ("472J", "4.7 kΩ", ["4.7 nF"]),
    ("10u16", "10.16 µF", ["10 µF"]),
  ]
  for (text, taken, others) in markings {
    tab.click("Resistor")
    tab.type("Value or marking", text)
    expect tab.texts(css("#reading strong")) == [taken] and offered(tab) == others
  }
}

test "104K100 is 100 nF on a capacitor, and 104.1 kΩ on a resistor" {
  tab = open_with_few_parts("/?kind=capacitor&wanted=100n&error=10")
  plain = tab.texts(css(".results"))
  tab.type("Value or marking", "104K100")
  expect chosen_kind(tab) == "Capacitor" and tab.texts(css(".results")) == plain
  expect listed(tab) == ["100 nF"]
  tab.click("Resistor")
  tab.type("Value or marking", "104K100")
  expect chosen_kind(tab) == "Resistor" and tab.texts(css("#reading strong")) == ["104.1 kΩ"]
}
