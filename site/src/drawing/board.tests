import test_tabs { css }
import ../helpers { open_with_few_parts }

test "a drawing has each part in its place, with its marking and its drawer" with test_tabs {
  tab = open_with_few_parts("/?wanted=2k5&error=1.2")
  board = "[aria-label='1 kΩ + (2 kΩ ∥ 6 kΩ)'] .board"
  expect tab.texts(css("{board} .placed > text")) == ["A1 1 kΩ", "A2 2 kΩ", "A10 6 kΩ"]
  expect tab.texts(css("{board} .print")) == ["202", "602"]
  expect tab.attribute(css("{board} .placed:has(.metal-film)"), "transform") == "translate(78 62)"
  for at, color in ["brown", "black", "black", "brown", "brown"] {
    expect tab.count(css("{board} rect.band-{color}:nth-of-type({at + 1})")) == 1
  }
}

test "parts in a row are drawn level, and parts side by side one above the other" {
  for shape in Shape.all[1..] {
    places = plan_for(shape).places
    expect places.size == shape.count
    if shape.count == 3 {
      expect (places[1].1 == places[2].1) == (shape.inner == :series)
      expect (places[1].0 == places[2].0) == (shape.inner == :parallel)
    }

    is_in_line = places[0].1 == plan_for(shape).middle and places[0].0 < places[1].0
    expect is_in_line == (shape.outer == :series)
  }
}

test "a limited gap is drawn with the parts in it" with test_tabs {
  tab = open_with_few_parts("/?wanted=3k&error=1&parts=2")
  expect tab.count(css(".footprint")) == 0
  tab.type("Length", "9")
  tab.type("Width", "3")

  // The axial part has to lie along the gap, and the chip can be turned across it.
  expect tab.texts(css(".footprint figcaption")) == ["Covers 7.3 × 2.5 mm"]
  expect tab.attribute(css(".footprint svg"), "viewBox") == "0 0 9000 3000"
  expect tab.count(css(".spot[x='6500'][width='800'][height='1600']")) == 1
}
