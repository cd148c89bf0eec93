import json
import test_tabs { BrowserTab, css, open_blank_tab, open_tab }
import ./inventory/sheet
import ./inventory/store { Saved }
import ./rules/cabinet { Cabinet }
import ./rules/judge { Request }
import ./rules/repair { Repair }

// Few enough parts that the answers can be worked out by hand.
const few_parts = """
  drawer,kind,value,tolerance,count,package,voltage
  A1,resistor,1k,1%,3,axial 1/4 W,
  A2,resistor,2k,1%,1,0603,
  A3,resistor,3k,5%,8,axial 1/4 W,
  A10,resistor,6k,2%,2,0805,
  B1,capacitor,100n,10%,4,ceramic disc,50
  B2,capacitor,47u,20%,2,small can,10
  """

pub fn open_with_few_parts(address: Str = "/") -> BrowserTab {
  open_with_drawers(few_parts, address)
}

pub fn open_with_drawers(csv: Str, address: Str) -> BrowserTab {
  drawers = sheet.read(csv).drawers() catch error { panic("the test's drawers should read") }
  open_with(Saved { cabinet: Cabinet.of(drawers) }, address)
}

pub fn open_with(saved: Saved, address: Str) -> BrowserTab {
  open_with_stored(json.encode(saved), address)
}

// The text may be damaged, or an older version's.
pub fn open_with_stored(text: Text?, address: Str, browser: Str = "tab") -> BrowserTab {
  tab = open_blank_tab(browser: browser)
  tab.store(:local, "drawers", text)
  tab.visit(address)
  tab
}

// A list with a line for each of these places.
pub fn list_of(places: [Request]) -> Repair {
  var repair = Repair()
  for request in places {
    repair.add("", request, 1) catch _ { panic("the test's list should fit") }
  }

  repair
}

pub fn stored(tab: BrowserTab) -> Text? { tab.stored(:local, "drawers") }

pub fn saved_in(tab: BrowserTab) -> Saved {
  json.decode<Saved>(stored(tab) else "") catch _ { panic("what's saved should read") }
}

// As if another tab had saved this.
pub fn save_elsewhere(tab: BrowserTab, saved: Saved, is_heard: Bool = true) {
  tab.store(:local, "drawers", json.encode(saved), is_heard: is_heard)
}

// Another tab opens "Your drawers" and makes a change, which `tab` doesn't hear of. Tabs of one
// browser always would, so that one is in a browser of its own.
pub fn change_unheard(tab: BrowserTab, change: fn(BrowserTab)) {
  other = open_with_stored(stored(tab), "/?show=drawers", browser: "other")
  change(other)
  save_elsewhere(tab, saved_in(other), is_heard: false)
}

// The tests' own copies of the page's messages.
pub const hopeless = "Nothing in your drawers passes."

pub const sample_notice = "These are sample drawers, so that there's something to search."

pub const whole_milliohms =
  "A small m is milli, and values go in whole milliohms. Megohms take a capital M."

pub const write_percent =
  "Write the unit of a tolerance below 1, as in 0.5%. A spreadsheet's 0.05 may mean 5%."

pub const write_watts = "Write the unit of a power above 10, as in 100 mW or 25 W."

pub const write_a_count = "Give a whole number, from 0 to a million."

const unit_words = ["Ω", "kΩ", "K", "nF", "µF", "mW", "W", "V", "mm"]

// `texts` turns a no-break space into a plain one, and `has_text` tells the two apart.
pub fn expect_tied_units(tab: BrowserTab, selector: Str) {
  words = tab.texts(css(selector)).join(" ").words().list().map(word => Text(word))
  var seen = 0
  for at in 1..words.size {
    unit = words[at].replace(",", "").replace(".", "").replace(")", "").replace("”", "")
    if not unit_words.has(unit) { continue }
    expect not tab.has_text(css(selector), "{words[at - 1]} {words[at]}")
    expect tab.has_text(css(selector), "{words[at - 1]}\u{a0}{words[at]}")
    seen += 1
  }

  expect seen > 0
}

// Types these into the fields of the form that's open.
pub fn fill(tab: BrowserTab, fields: [(Str, Str)]) {
  for (field, text) in fields { tab.type(css("dialog input[aria-label='{field}']"), text) }
}

pub fn add_drawer(tab: BrowserTab, label: Str) {
  tab.click("Add a drawer")
  fill(tab, [("Drawer label", label), ("Value", "9k1 1%"), ("How many", "5")])
  tab.click("Save")
}

// Chooses a file to import, and leaves any question unanswered.
pub fn choose_file(tab: BrowserTab, contents: [u8]) {
  tab.add_file("parts.csv", "text/csv", contents)
  tab.type(css("input[type=file]"), "parts.csv")
}

pub fn import_drawers(tab: BrowserTab, csv: Str) {
  choose_file(tab, csv)
  tab.click("Replace my drawers")
}

// Searches for a value, and puts that search on the repair list.
pub fn add_line(tab: BrowserTab, value: Str, error: Str, places: Int = 1, name: Str = "") {
  tab.click("Find a value")
  tab.type("Value or marking", "")
  tab.type("Allowed error", error)
  tab.paste("Value or marking", value)
  tab.click("Add to repair list")
  tab.type("Name", name)
  tab.type("Places on the board", "{places}")
  tab.click("Add")
}

pub fn set_places(tab: BrowserTab, line: Int, places: Int) {
  tab.click("Edit line {line}")
  tab.type("Places on the board", "{places}")
  tab.click("Save")
}

pub fn set_count(tab: BrowserTab, drawer: Str, count: Int) {
  tab.click("Your drawers")
  tab.type(css("input[type=search]"), drawer.cut(',').0)
  tab.click("Edit {drawer}")
  tab.type("How many", "{count}")
  tab.click("Save")
  tab.click("Repair list")
}

// Opens the repair list, once these values, errors and numbers of places have been added to it.
pub fn open_list(lines: [(Str, Str, Int)]) -> BrowserTab {
  tab = open_tab("/")
  for (value, error, places) in lines { add_line(tab, value, error, places: places) }
  tab.click("Repair list")
  tab
}

// The arrangement on each of the search's cards.
pub fn listed(tab: BrowserTab) -> List<Text> { tab.texts(css(".match h3")) }

// What the search says is in the way, if nothing passes.
pub fn reasons(tab: BrowserTab) -> List<Text> { tab.texts(css(".no-match p > span")) }

// The drawers on the page of the table that's showing.
pub fn labels(tab: BrowserTab) -> List<Text> { tab.texts(css("tbody .drawer-tag")) }

// One column of that table, counting from 1.
pub fn column(tab: BrowserTab, number: Int) -> List<Text> {
  tab.texts(css("tbody tr > :nth-child({number})"))
}

// Each line's name and value.
pub fn headings(tab: BrowserTab) -> List<Text> { tab.texts(css(".line > header h3")) }

// Each line's number of places, and its limits.
pub fn details(tab: BrowserTab) -> List<Text> { tab.texts(css(".line > header p")) }

pub fn filled(tab: BrowserTab) -> Text { tab.texts(css(".summary h2")).join("") }

pub fn to_open(tab: BrowserTab) -> List<Text> { tab.texts(css(".to-open li")) }

pub fn to_buy(tab: BrowserTab) -> List<Text> { tab.texts(css(".to-buy li")) }

// Each place's arrangement, or the reason that it's empty.
pub fn places_in(tab: BrowserTab) -> List<Text> { tab.texts(css(".place h4, .place .reason")) }

// The drawers that the places' parts come from.
pub fn drawers_in(tab: BrowserTab) -> List<Text> { tab.texts(css(".place .drawer-tag")) }

// What the search's cabinet says that these drawers hold.
pub fn stock_of(tab: BrowserTab, drawers: [Str]) -> List<Text> {
  tab.click("Find a value")
  counts = drawers.map(label => {
    tip = tab.attribute(css(".front[data-tip^='{label}:']"), "data-tip") else ""
    Text(tip.words().list()[1])
  })

  tab.click("Repair list")
  counts
}
