import test_tabs { css, open_tab }
import ../helpers { add_drawer, column, fill, labels, open_with_stored, sample_notice, set_count }

with test_tabs

test "the sample can be emptied, brought back and kept" {
  tab = open_tab("/")
  tab.click("Empty them and enter my own")
  expect tab.is_visible("You have no drawers yet. Add one, or import a list.")
  tab.click("Undo the last change")
  expect tab.is_visible(sample_notice)
  tab.click("Keep them")
  tab.reload()
  expect labels(tab)[0] == "A1" and not tab.is_visible(sample_notice)
}

test "emptying the sample leaves the drawers that were added to it, or made over" {
  tab = open_tab("/?show=drawers")
  add_drawer(tab, "Z1")
  tab.click("Edit A2, 10 Ω")
  fill(tab, [("Value", "12R")])
  tab.click("Save")
  tab.click("Empty them and enter my own")
  expect labels(tab) == ["A2", "Z1"] and not tab.is_visible(sample_notice)
}

test "emptying the sample leaves a drawer whose count was raised, but not one that was lowered" {
  tab = open_tab("/")
  set_count(tab, "A1, 1 Ω", 3)
  set_count(tab, "A2, 10 Ω", 7)
  tab.click("Empty them and enter my own")
  expect labels(tab) == ["A2"] and column(tab, 7) == ["7"]
}

test "damaged storage is owned up to" {
  tab = open_with_stored("\{\"cabinet\": 7}", "/")
  expect tab.has_text(css(".alert"), "couldn't be read") and tab.is_visible(sample_notice)
}
