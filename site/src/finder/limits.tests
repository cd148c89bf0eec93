import test_tabs { BrowserTab, css, open_tab }
import ../helpers { listed, open_with_few_parts }

with test_tabs

fn search_for(value: Str, error: Str) -> BrowserTab {
  tab = open_tab("/?wanted=")
  tab.type("Allowed error", error)
  tab.type("Value or marking", value)
  tab
}

test "a larger capacitor does where nothing is within ±20%" {
  tab = search_for("68u", "20")
  expect listed(tab) == []
  tab.type("Allowed error", "+80/-20")
  expect tab.texts(css(".results h2")) == ["68 µF +80/−20%"]
  expect tab.texts(css("#allowed")) == ["Has to stay within 54.4 µF to 122.4 µF"]
  expect listed(tab) == ["100 µF", "22 µF ∥ 47 µF", "47 µF ∥ 47 µF"]
  expect tab.texts(css(".needs .drawer-tag")) == ["H5", "H3", "H4", "H4"]
  tab.reload()
  expect tab.value("Allowed error") == "+80/-20"
}

test "above may go past 100%" {
  tab = search_for("220u", "+200/-20")
  tab.type("Voltage across it", "12")
  expect tab.texts(css(".needs .drawer-tag")) == ["H6"]
}

test "a side that's too wide is refused, with the reason" {
  tab = search_for("68u", each("+901/-20", "+80/-100"))
  expect tab.is_visible("Give it as +80/-20, with up to 900 above and under 100 below.")
  expect listed(tab) == []
}

test "either side may be 0" {
  expect listed(search_for("4k7", "+5/-0"))[0] == "5.6 kΩ ∥ 33 kΩ"
  expect listed(search_for("4k7", "+0/-5"))[0] == "5.6 kΩ ∥ 27 kΩ"
}

test "the advice raises the smaller side" {
  tab = search_for("680u", "+80/-20")
  expect listed(tab) == []
  tab.click("Allow +80/−21.18%")
  expect tab.value("Allowed error") == "+80/-21.18"
  expect listed(tab) == ["100 µF ∥ 100 µF ∥ 470 µF"]
  expect tab.texts(css(".needs .drawer-tag")) == ["H5", "H6"]
}

test "the advice raises both sides once they're level" {
  tab = search_for("470u", "+10/-5")
  tab.click("Allow ±20%")
  expect listed(tab) == ["470 µF"]
}

test "a card's track runs from one side of the error to the other" {
  tab = search_for("400u", "+80/-20")
  expect tab.texts(css(".offsets")) == ["−6% to +41%"]
  expect tab.texts(css(".scale span")) == ["−20%", "400 µF", "+80%"]
  expect tab.attribute(css(".mark"), "style") == "left: 20%;"
  expect tab.attribute(css(".band"), "style") == "left: 14%; width: 47%;"
}

test "a phone has the keys and the room for a lopsided error" {
  tab = search_for("680u", "+80/-21.18")
  expect tab.attribute("Allowed error", "inputmode") == "text"
  for width in [320, 390, 480, 800] {
    tab.resize(width, 740)
    expect not tab.overflows_horizontally("Allowed error")
    expect not tab.overflows_horizontally(css("html"))
  }
}

test "each limit narrows the shortlist" {
  tab = open_with_few_parts("/?wanted=3k&error=5&parts=2")
  expect listed(tab) == ["3 kΩ", "1 kΩ + 2 kΩ", "6 kΩ ∥ 6 kΩ"]
  tab.type("Length", "6.5")
  tab.type("Width", "2.5")
  expect listed(tab) == ["3 kΩ", "6 kΩ ∥ 6 kΩ"]
  tab.type("Height", "2")
  expect listed(tab) == ["6 kΩ ∥ 6 kΩ"]
  tab.type("Voltage across it", "28")
  expect listed(tab) == []
  tab.type("Voltage across it", "27")
  expect listed(tab) == ["6 kΩ ∥ 6 kΩ"]
  tab.click("At most 1 part")
  expect listed(tab) == []
}

test "a search's voltage can't have a comma before three digits" {
  tab = open_with_few_parts("/?wanted=3k")
  tab.type("Voltage across it", each("6,300 V", "1,000 V"))
  expect tab.is_visible("Give volts, such as 3.3.") and listed(tab) == []
  tab.type("Voltage across it", "6,30 V")
  expect listed(tab).size > 0
}

test "a search's allowed error may be a bare number below 1" {
  tab = open_with_few_parts("/?wanted=1k")
  tab.type("Allowed error", "0.5")
  expect tab.texts(css(".results h2")) == ["1 kΩ ±0.5%"]
}

test "a lopsided error needs its slash, but may be turned round or go past 100%" {
  tab = search_for("4k7", "+80-20")
  expect tab.is_visible("Give a percentage below 100.") and listed(tab) == []
  tab.type("Allowed error", "-20/+80")
  expect tab.texts(css(".results h2")) == ["4.7 kΩ +80/−20%"]
  tab.type("Allowed error", "+200/-20")
  expect tab.texts(css(".results h2")) == ["4.7 kΩ +200/−20%"]
}
