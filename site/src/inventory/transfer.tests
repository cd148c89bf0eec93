import test_tabs { BoundingBox, BrowserTab, becomes_true, css, open_tab }
import ../helpers {
  choose_file, labels, open_with_few_parts, sample_notice, stored, whole_milliohms,
}
import ../notation/markings
import ../notation/quantities { amount_text }
import ../rules/units { Kind }

with test_tabs

fn import_rows(tab: BrowserTab, rows: Str) {
  choose_file(tab, "drawer,kind,value,tolerance,count,package,voltage\n{rows}")
}

fn question(tab: BrowserTab) -> List<Text> { tab.texts(css("dialog p")) }

fn guesses(tab: BrowserTab) -> List<Text> { tab.texts(css("dialog li")) }

// Every figure of every drawer, including those on the table's later pages.
fn exported(tab: BrowserTab) -> Text {
  tab.click("Export")
  (tab.downloads().last() else panic("Export saves a file")).text()
}

const four_rows = """
  A1,resistor,475,1%,5,axial 1/4 W,
  A2,resistor,4k7,5%,5,0805,
  A3,resistor,100,5%,5,0805,
  A4,capacitor,100n,10%,5,0805,25V
  """

test "an exported file moves the drawers to another browser, however often it's imported" {
  tab = open_with_few_parts("/?show=drawers")
  tab.click("Export")
  other = open_tab("/?show=drawers", browser: "laptop")
  expect other.is_visible(sample_notice)
  for _ in 0..2 {
    choose_file(other, tab.downloads()[0].body)
    other.click("Replace my drawers")
    expect other.texts(css("tbody tr")) == tab.texts(css("tbody tr"))
  }

  expect not other.is_visible(sample_notice)
}

test "an import asks first, and after Cancel and a reload the drawers are as they were" {
  tab = open_tab("/?show=drawers")
  before = exported(tab)
  import_rows(tab, four_rows)
  expect question(tab) == ["48 drawers will go, and 4 will come from the file."]
  tab.click("Cancel")
  tab.reload()
  expect exported(tab) == before and tab.is_visible(sample_notice)
}

test "a file that was turned down can be chosen again, agreed to and undone" {
  tab = open_tab("/?show=drawers")
  before = exported(tab)
  import_rows(tab, four_rows)
  tab.click("Cancel")

  // A browser says nothing if the file that's chosen is the one that the field still holds.
  expect tab.value(css("input[type=file]")) == ""
  tab.type(css("input[type=file]"), "parts.csv")
  tab.click("Replace my drawers")
  expect labels(tab) == ["A1", "A2", "A3", "A4"]
  expect tab.texts(css(".contents strong")) == ["4.7 MΩ", "4.7 kΩ", "100 Ω", "100 nF"]
  tab.click("Undo the last change")
  expect exported(tab) == before
}

test "the question lists the rows whose value has another meaning, and no others" {
  tab = open_tab("/?show=drawers")
  import_rows(tab, four_rows)
  expect guesses(tab) == [
    "Line 2: “475” is taken as 4.7 MΩ, but could be 475 Ω.",
    "Line 4: “100” is taken as 100 Ω, but could be 10 Ω.",
  ]
}

test "the question lists five colors that could be held backward" {
  tab = open_with_few_parts("/?show=drawers")
  import_rows(tab, "A1,resistor,brown brown black black brown,,5,axial 1/4 W,")
  expect guesses(tab)
    == ["Line 2: “brown brown black black brown” is taken as 110 Ω, but could be 1 kΩ."]
}

test "the question lists the codes that may be plain ohms, and a can that may have its voltage on" {
  tab = open_with_few_parts("/?show=drawers")
  resistors = ["47E", "4700J", "470J", "472J", "01C"].map(it => "A1,resistor,{it},,5,0805,")
  cans = ["10u16", "4u7", "0u47"].map(it => "B1,capacitor,{it},20%,5,small can,16")
  import_rows(tab, (resistors + cans).join("\n"))
  expect guesses(tab) == [
    "Line 2: “47E” is taken as 3.01 MΩ, but could be 47 Ω.",
    "Line 3: “4700J” is taken as 470 Ω, but could be 4.7 kΩ.",
    "Line 4: “470J” is taken as 47 Ω, but could be 470 Ω.",
    "Line 7: “10u16” is taken as 10.16 µF, but could be 10 µF.",
  ]
}

const numbers = ["1", "47", "0.1", "100", "108", "475", "4700", "4701"]
const endings = ["", "R", "k", "K", "m", "M", "G", "J", "n", " mF", " 5%", " 50V"]

test "every meaning that the search has for a row is shown, by the row's own line" {
  set_time_limit(120s)
  kind = each(Kind.all)
  var rows = "", line = 1, expected = List<Text>()
  for number in numbers {
    // A blank line has a number too.
    rows.add("\n")
    line += 1
    for ending in endings {
      value = "{number}{ending}"
      found = markings.readings(value, kind)
      taken = found.first() else continue
      rows.add(
        "A1,{kind.name},{value},{if taken.tolerance is none { "5%" } else { "" }},1,0805,50V\n"
      )
      line += 1
      meanings = found.map(it => amount_text(kind, it.amount))
      if meanings.size > 1 {
        expected.push(
          "Line {line}: “{value}” is taken as {meanings[0]}, but could be {meanings[1..].join(" or ")}."
        )
      }
    }
  }

  tab = open_with_few_parts("/?show=drawers")
  import_rows(tab, rows)
  expect expected.size > 20 and guesses(tab) == expected
}

test "a long list can be read to its end, and the buttons stay in sight" {
  set_time_limit(120s)
  tab = open_with_few_parts("/?show=drawers")
  (width, height) = each((1280, 720), (360, 640), (640, 320))
  tab.resize(width, height)
  import_rows(tab, "A1,resistor,475,1%,5,0805,\n".repeat(300))
  expect guesses(tab).size == 300 and tab.is_focused("Cancel")

  list = css("dialog .findings")
  expect lies_within(tab.bounding_box(css("dialog p")), tab.bounding_box(list))
  tab.press_in(list, "end")
  expect becomes_true(10s, () => {
    lies_within(tab.bounding_box(css("dialog li:last-child")), tab.bounding_box(list))
  })

  window = BoundingBox { x: 0.0, y: 0.0, width: F64(width), height: F64(height) }
  for target in [list, "Cancel", "Replace my drawers"] {
    expect lies_within(tab.bounding_box(target), window)
  }
}

fn lies_within(inner: BoundingBox, outer: BoundingBox) -> Bool {
  outer.x <= inner.x
    and inner.x + inner.width <= outer.x + outer.width
    and outer.y <= inner.y
    and inner.y + inner.height <= outer.y + outer.height
}

type Answer = replace | cancel | escape | reload

test "an import stores nothing without a yes, and then just the file that it asked about" {
  set_time_limit(120s)
  tab = open_with_few_parts("/?show=drawers")
  var owned = labels(tab)
  answers = [each(Answer.all), each(Answer.all)]
  for (answer, offered) in [(answers[0], ["X1", "X2", "X3"][..]), (answers[1], ["Y1", "Y2"][..])] {
    before = stored(tab)
    import_rows(tab, offered.map(label => "{label},resistor,1k,1%,1,0603,").join("\n"))
    expect stored(tab) == before and labels(tab) == owned
    expect question(tab)
      == ["{owned.size} drawers will go, and {offered.size} will come from the file."]

    match answer {
      :replace => tab.click("Replace my drawers")
      :cancel => tab.click("Cancel")
      :escape => tab.press("escape")
      :reload => tab.reload()
    }

    if answer == :replace { owned = offered.map(label => "{label}") }
    expect (stored(tab) == before) == (answer != :replace)
    expect labels(tab) == owned and question(tab) == []
  }
}

test "the question counts the drawers as they are now, whatever another tab has done" {
  tab = open_with_few_parts("/?show=drawers")
  import_rows(tab, four_rows)
  other = open_tab("/?show=drawers")
  other.click("Remove A2, 2 kΩ")
  expect question(tab) == ["5 drawers will go, and 4 will come from the file."]

  import_rows(other, "Z1,resistor,1k,1%,1,0603,")
  other.click("Replace my drawers")
  expect question(tab) == ["1 drawer will go, and 4 will come from the file."]
  tab.click("Replace my drawers")
  expect labels(other) == ["A1", "A2", "A3", "A4"]
}

test "a bad file changes nothing" {
  tab = open_with_few_parts("/?show=drawers")
  header = "drawer,value,count,package\n"
  (bytes, reason) = each(
    (
      concat([header, "Z1,1k 1%,1,0603\nZ2,1k,1,0603"]),
      "Line 3: Give a tolerance, such as 5% or +80/-20%, that agrees with any marking.",
    ),
    (
      concat([header, "H1,100 16V 20%,5,small can"]),
      "Line 2: No can is below 0.1 µF. Write its unit, as in 47 µF.",
    ),
    (concat([header]), "The file has no drawers in it."),
    (List.filled(3, u8(0xb5)), "Save the file as CSV in UTF-8."),
  )
  choose_file(tab, bytes)
  expect tab.is_visible("Nothing was imported. {unbroken(reason)}") and labels(tab).size == 6
  expect question(tab) == []
}

test "a file of more than 2,000,000 bytes is refused, though its rows are good" {
  tab = open_tab("/?show=drawers")
  import_rows(tab, "A1,resistor,1k,1%,5,0805,\n".repeat(76_922))
  expect tab.is_visible("Nothing was imported. That file is too large to be a list of drawers.")
  expect question(tab) == []
}

test "a file with a fraction of a milliohm is refused by its line" {
  tab = open_with_few_parts("/?show=drawers")
  before = exported(tab)
  import_rows(tab, "S1,resistor,{each("0.5 mΩ", "1m5", "4.7 mohms")},1%,4,1206,")
  expect tab.is_visible("Nothing was imported. Line 2: {whole_milliohms}")
  expect question(tab) == [] and exported(tab) == before
}

test "whole milliohms are imported and listed, and so are megohms that are written as such" {
  tab = open_with_few_parts("/?show=drawers")
  import_rows(tab, ["2 mΩ", "1M5", "1.5 meg"].map(it => "S1,resistor,{it},1%,4,1206,").join("\n"))
  expect guesses(tab) == ["Line 2: “2 mΩ” is taken as 0.002 Ω, but could be 2 MΩ."]
  tab.click("Replace my drawers")
  expect tab.texts(css(".contents strong")) == ["0.002 Ω", "1.5 MΩ", "1.5 MΩ"]
}

test "an import says so if it passes over a column" {
  tab = open_with_few_parts("/?show=drawers")
  choose_file(tab, "drawer,value,count,package,Power (W)\nZ1,1k 1%,1,axial 1/4 W,0.1")
  expect tab.has_text(css("dialog"), "“Power (W)” wasn't read") and labels(tab).size == 6
  tab.click("Replace my drawers")
  expect labels(tab) == ["Z1"]
}

test "an exported file gets the bare question, until a column is added to it" {
  tab = open_tab("/?show=drawers")
  file = exported(tab)
  choose_file(tab, file)
  expect question(tab) == ["48 drawers will go, and 48 will come from the file."]
  expect guesses(tab) == []
  tab.click("Cancel")
  choose_file(tab, file.replace("\r\n", ",notes\r\n"))
  expect question(tab) == [
    "48 drawers will go, and 48 will come from the file.",
    "What's under “notes” wasn't read. If that's a rating or a size, cancel, and name its column as an exported file does.",
  ]
  expect tab.is_visible(sample_notice)
}

test "whichever column is misnamed, the import is refused or names it" {
  tab = open_with_few_parts("/?show=drawers")
  file = exported(tab).replace("\u{feff}", "")
  (header, rows) = file.cut('\n')
  headings = header.trim().split(',').list()
  heading = headings[each(0..9)]
  expect headings.size == 9

  choose_file(tab, file)
  expect not tab.has_text(css("body"), "wasn't read")
  tab.click("Cancel")
  choose_file(tab, "{header.replace(heading, "my {heading}")}\n{rows else ""}")
  expect tab.has_text(css("body"), "Nothing was imported.")
    or tab.has_text(css("dialog"), "“my {heading}” wasn't read")
}

test "a column with no heading is named by its place, unless it's empty" {
  tab = open_with_few_parts("/?show=drawers")
  choose_file(tab, "drawer,value,count,package,,\nZ1,1k 1%,1,0603,,\nZ2,1k 1%,1,0603, ,25 V")
  expect tab.has_text(css("dialog"), "What's under the blank heading of column 6 wasn't read.")
}
