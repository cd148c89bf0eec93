import test_tabs { css }
import ../helpers { open_with_few_parts }
import ../notation/bands { Band }

test "a drawing has each part in its place, with its marking and its drawer" with test_tabs {
  tab = open_with_few_parts("/?wanted=2k5&error=1.2")
  board = "[aria-label='1 kΩ + (2 kΩ ∥ 6 kΩ)'] .board"
  expect tab.texts(css("{board} .placed > text")) == ["A1 1 kΩ", "A2 2 kΩ", "A10 6 kΩ"]
  expect tab.texts(css("{board} .print")) == ["202", "602"]
  expect tab.attribute(css("{board} .placed:has(.metal-film)"), "transform") == "translate(78 62)"
  for at, band in [Band.brown, :black, :black, :brown, :brown] {
    stripe = css("{board} rect.band-{band.name}:nth-of-type({at + 1})")
    expect tab.count(stripe) == 1 and tab.attribute(stripe, "fill") == band.paint
  }
}

test "parts in a row are drawn level, and parts side by side one above the other" {
  for shape in Shape.all[1..] {
    centers = diagram_of(shape).centers
    expect centers.size == shape.count
    if shape.count == 3 {
      expect (centers[1].1 == centers[2].1) == (shape.inner == :series)
      expect (centers[1].0 == centers[2].0) == (shape.inner == :parallel)
    }

    is_in_line = centers[0].1 == diagram_of(shape).middle and centers[0].0 < centers[1].0
    expect is_in_line == (shape.outer == :series)
  }
}

test "a limited gap is drawn with the parts in it" with test_tabs {
  tab = open_with_few_parts("/?wanted=3k&error=1&parts=2")
  expect tab.count(css(".footprint")) == 0
  tab.type("Length", "9")
  tab.type("Width", "3")

  // The axial part has to lie along the gap, and the chip can be turned across it.
  expect tab.texts(css(".footprint figcaption")) == ["Covers 7.3 × 2.5 mm"]
  expect tab.attribute(css(".footprint svg"), "viewBox") == "0 0 9000 3000"
  expect tab.count(css(".spot[x='6500'][y='0'][width='800'][height='1600']")) == 1
}

// Every point that a path of M, H, V and Z steps passes through.
fn traced(path: Str) -> Set<(Int, Int)> {
  var points = Set<(Int, Int)>(), here = (0, 0), start = (0, 0)
  spaced = path.replace("M", ",M ").replace("H", ",H ").replace("V", ",V ").replace("Z", ",Z")
  for step in spaced[1..].split(',') {
    numbers = step.words().list().filter_map(word => word.to_int())
    if step[0] == 'M' {
      start = (numbers[0], numbers[1])
      here = start
      continue
    }

    next = match step[0] {
      'H' => (numbers[0], here.1)
      'V' => (here.0, numbers[0])
      else => start
    }

    for x in min(here.0, next.0)..=max(here.0, next.0) {
      for y in min(here.1, next.1)..=max(here.1, next.1) { points.add((x, y)) }
    }

    here = next
  }

  points
}

fn conducts(diagram: Diagram, is_fitted: [Bool]) -> Bool {
  var copper = traced(diagram.copper)
  for at, center in diagram.centers {
    if not is_fitted[at] { _ = copper.swap_remove(center) }
  }

  var frontier: List<(Int, Int)> = [(12, diagram.middle)]
  while frontier.pop() is some((x, y)) {
    if not copper.has((x, y)) { continue }
    if (x, y) == (width - 12, diagram.middle) { return true }
    _ = copper.swap_remove((x, y))
    frontier.extend([(x + 1, y), (x - 1, y), (x, y + 1), (x, y - 1)])
  }

  false
}

test "the copper is wired as each shape says, whichever parts are pulled out" {
  (a, b, c) = (each(false, true), each(false, true), each(false, true))
  for shape in Shape.all {
    expect conducts(diagram_of(shape), [a, b, c]) == match shape {
      :single => a
      :series_2 => a and b
      :parallel_2 => a or b
      :series_3 => a and b and c
      :parallel_3 => a or b or c
      :before_a_pair => a and (b or c)
      :beside_a_row => a or (b and c)
    }
  }
}
