import test_tabs { BrowserTab, css, open_tab, wait }
import ../helpers {
  add_drawer, change_unheard, import_drawers, labels, list_of, listed, open_list, open_with,
  open_with_few_parts, save_elsewhere, saved_in, set_count, set_places, stock_of, stored,
}
import ../rules/units { Allowance }

with test_tabs

fn first_stock(tab: BrowserTab) -> Text { tab.texts(css(".stock"))[0] }

test "parts that are taken leave the drawers, and the shortlist" {
  tab = open_with_few_parts("/?wanted=3k")
  tab.click("Take 1 kΩ + 2 kΩ")
  expect tab.is_visible("Took 1 from A1, 1 from A2.")
  expect listed(tab) == ["6 kΩ ∥ 6 kΩ"]
  tab.reload()
  expect listed(tab) == ["6 kΩ ∥ 6 kΩ"] and tab.texts(css(".bare .label")) == ["A2"]
}

test "a double click takes parts once" {
  tab = open_with_few_parts("/?wanted=1k")
  tab.double_click("Take 1 kΩ")
  expect first_stock(tab) == "2 in stock"
}

test "Undo puts parts back, a step at a time" {
  tab = open_with_few_parts("/?wanted=1k")
  expect tab.is_disabled("Undo the last change")
  for _ in 0..2 {
    tab.click("Take 1 kΩ")
    wait(1s)
  }

  expect first_stock(tab) == "Your last one" and tab.count(css(".toast")) == 1
  tab.click(css(".toast button", text: "Undo"))
  expect first_stock(tab) == "2 in stock"
  tab.click("Undo the last change")
  expect first_stock(tab) == "3 in stock" and tab.is_disabled("Undo the last change")
}

test "two tabs share the drawers, and neither can undo the other's work" {
  first = open_with_few_parts("/?wanted=1k")
  second = open_tab("/?wanted=1k")
  first.click("Take 1 kΩ")
  expect first.count(css(".toast")) == 1
  second.click("Take 1 kΩ")
  expect first_stock(first) == "Your last one" and first_stock(second) == "Your last one"
  expect first.is_disabled("Undo the last change") and first.count(css(".toast")) == 0
}

test "a form that's left open doesn't put back parts that were taken meanwhile" {
  editing = open_with_few_parts("/?show=drawers")
  editing.click("Edit A1, 1 kΩ")
  editing.type("Drawer label", "Z9")
  other = open_tab("/?wanted=1k")
  other.click("Take 1 kΩ")
  editing.click("Save")
  expect first_stock(other) == "2 in stock"

  // What was typed is still there to copy from.
  expect editing.has_text(css("dialog .alert"), "has changed since you opened it")
  expect editing.value("Drawer label") == "Z9"
}

test "a form that's left open doesn't save over a drawer that was imported meanwhile" {
  editing = open_with_few_parts("/?show=drawers")
  editing.click("Edit A1, 1 kΩ")
  other = open_tab("/?show=drawers")
  import_drawers(other, "drawer,value,count,package\nZ1,9k 1%,5,0603")
  editing.click("Save")
  expect labels(other) == ["Z1"]
}

test "a part that another tab has taken, unheard, isn't taken again" {
  tab = open_tab("/?kind=capacitor&wanted=470u&error=20&volts=5")
  change_unheard(tab, other => {
    other.visit("/?kind=capacitor&wanted=470u&error=20&volts=5")
    other.click("Take 470 µF")
  })

  tab.click(css(".match button", text: "Take it"))
  expect tab.is_visible("Those parts aren't in your drawers any more.")
  expect tab.is_visible("Nothing in your drawers passes") and listed(tab) == []
  expect tab.is_disabled("Undo the last change")
}

const not_undone = "Nothing was undone, since another tab has made a change after yours."

test "Undo brings a line back, and keeps what another tab had done unheard" {
  tab = open_list([("1k", "1", 1)])
  change_unheard(tab, other => set_count(other, "H4, 47 µF", 8))
  tab.click("Remove line 1")
  tab.click("Undo the last change")
  expect tab.count(css(".line")) == 1 and stock_of(tab, ["H4"]) == ["8"]
}

test "Undo does nothing after another tab's change, and says why" {
  tab = open_list([("1k", "1", 1)])
  change_unheard(tab, other => set_count(other, "H4, 47 µF", 8))
  tab.click(each("Undo the last change", css(".toast button", text: "Undo")))
  expect tab.is_visible(not_undone)
  expect tab.count(css(".line")) == 1 and stock_of(tab, ["H4"]) == ["8"]
}

// Every kind of change that a tab can make.
type Change =
  | take_part
  | add_drawer
  | edit_drawer
  | remove_drawer
  | import_file
  | empty_sample
  | keep_sample
  | new_line
  | edit_line
  | take_plan
  | drop_line
  | clear_lines

fn make(tab: BrowserTab, change: Change) {
  tab.click(match change {
    :take_part => "Find a value"
    :add_drawer | :remove_drawer | :import_file => "Your drawers"
    else => "Repair list"
  })

  match change {
    :take_part => tab.click("Take 1 kΩ")
    :add_drawer => add_drawer(tab, "Z1")
    :edit_drawer => set_count(tab, "A1, 1 Ω", 9)
    :remove_drawer => tab.click("Remove A1, 1 Ω")
    :import_file => import_drawers(tab, "drawer,value,count,package\nZ1,9k 1%,5,0603")
    :empty_sample => tab.click("Empty them and enter my own")
    :keep_sample => tab.click("Keep them")
    :new_line => helpers.add_line(tab, "10k", "1")
    :edit_line => set_places(tab, 1, 2)
    :take_plan => tab.click("Take all")
    :drop_line => tab.click("Remove line 1")
    :clear_lines => tab.click("Clear the list")
  }
}

// A few drawers that count as the sample, and a list of one line. This tab has made one change.
fn open_with_a_step() -> BrowserTab {
  drawers = sample.stocked.drawers.values().filter(it => it.label is "A1" | "B4")
  request = Request {
    kind: :resistor,
    amount: 1_000_000,
    error: Allowance.even(100),
    voltage: 5000,
  }

  tab = open_with(
    Saved { cabinet: Cabinet.of(drawers), is_sample: true, repair: list_of([request, request]) },
    "/?show=repair&wanted=1k",
  )
  tab.click("Remove line 2")
  wait(1s)
  tab
}

// Another tab adds a drawer to whatever is saved. Returns what's saved then.
fn add_elsewhere(tab: BrowserTab, is_heard: Bool) -> Text? {
  var theirs = saved_in(tab)
  theirs.cabinet.add(Drawer { ..sample.stocked.drawers.values()[0], label: "Theirs" })
  save_elsewhere(tab, theirs, is_heard: is_heard)
  stored(tab)
}

test "Undo takes back a change of any kind, and nothing that another tab did before it" {
  set_time_limit(120s)
  change = each(Change.all)
  tab = open_with_a_step()

  // A plan for drawers that have changed isn't taken at all.
  theirs = add_elsewhere(tab, is_heard: change == :take_plan)
  make(tab, change)
  expect stored(tab) != theirs
  tab.click("Undo the last change")
  expect stored(tab) == theirs and not tab.is_visible(not_undone)

  // The step before that came before the other tab's change.
  tab.click("Undo the last change")
  expect stored(tab) == theirs and tab.is_visible(not_undone)
}

test "Undo of a change of any kind does nothing once another tab has made one, and says why" {
  set_time_limit(120s)
  tab = open_with_a_step()
  make(tab, each(Change.all))
  theirs = add_elsewhere(tab, is_heard: each(false, true))
  tab.click("Undo the last change")
  expect stored(tab) == theirs and tab.is_visible(not_undone)
  expect tab.is_disabled("Undo the last change")
}

test "changes that the browser had no room for can still be undone" {
  tab = open_with_a_step()
  tab.set_storage_full(true)
  set_places(tab, 1, 2)
  set_places(tab, 1, 3)
  for places in [2, 1] {
    tab.click("Undo the last change")
    expect tab.count(css(".place")) == places and not tab.is_visible(not_undone)
  }
}
