import test_tabs { BrowserTab, css }
import ../helpers { open_with_drawers, whole_milliohms }

with test_tabs

const megohms = """
  drawer,value,count,package
  A1,1M5 1%,5,1206
  A2,4M7 1%,5,1206
  """

fn listed(tab: BrowserTab) -> List<Text> { tab.texts(css(".match h3")) }

fn offered(tab: BrowserTab) -> List<Text> { tab.texts(css(".suggestions button")) }

fn chosen_kind(tab: BrowserTab) -> Text { tab.texts(css(".heading [aria-pressed=true]"))[0] }

test "a fraction of a milliohm finds nothing, says why, and offers the megohms" {
  (text, others): (Str, List<Text>) = each(("1.5 mΩ", ["1.5 MΩ"]), ("4m7", ["4.7 MΩ", "4700 µF"]))
  tab = open_with_drawers(megohms, "/?wanted=")
  tab.type("Value or marking", text)
  expect chosen_kind(tab) == "Resistor" and listed(tab) == []
  expect tab.texts(css("#reading")) == [whole_milliohms] and offered(tab) == others
  tab.click(css(".suggestions button", text: others[0]))
  expect listed(tab) == others[..1]
}

test "with Capacitor chosen, a small m is still millifarads, and the kind stays" {
  tab = open_with_drawers(megohms, "/?kind=capacitor&wanted=")
  tab.type("Value or marking", "4m7")
  expect tab.texts(css("#reading strong")) == ["4700 µF"] and offered(tab) == ["4.7 MΩ"]
  tab.type("Value or marking", "1.5 mΩ")
  expect chosen_kind(tab) == "Capacitor" and tab.texts(css("#reading")) == [whole_milliohms]
  tab.click(css(".suggestions button"))
  expect listed(tab) == ["1.5 MΩ"]
}
