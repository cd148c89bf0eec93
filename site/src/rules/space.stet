// Whether some parts fit in a gap on the board, and where each one goes.
import ./part { Dimensions }
import ./units { Microns }

// A side that's none has no limit.
pub data Space { length: Microns? = none, width: Microns? = none, height: Microns? = none }

// The rectangle that one part covers. `x` runs along the gap's length, and `y` along its width.
pub data Spot { x: Int, y: Int, length: Microns, width: Microns }

pub fn is_under(size: Int, limit: Microns?) -> Bool { size <= (limit else size) }

// Each part has a spot of its own size inside the gap, and no two overlap.
pub spec fn is_layout(spots: [Spot], sizes: [Dimensions], space: Space) -> Bool {
  spots.size == sizes.size and every i in 0..spots.size {
    is_spot_for(spots[i], sizes[i], space) and every j in 0..i { are_apart(spots[j], spots[i]) }
  }
}

spec fn is_spot_for(spot: Spot, size: Dimensions, space: Space) -> Bool {
  footprint = (spot.length, spot.width)
  (footprint == (size.length, size.width) or footprint == (size.width, size.length))
    and spot.x >= 0
    and spot.y >= 0
    and (if space.length is some(length) { spot.x + spot.length <= length })
    and (if space.width is some(width) { spot.y + spot.width <= width })
    and (if space.height is some(height) { size.height <= height })
}

spec fn are_apart(a: Spot, b: Spot) -> Bool { is_before(a, b) or is_before(b, a) }

spec fn is_before(a: Spot, b: Spot) -> Bool { a.x + a.length <= b.x or a.y + a.width <= b.y }

// There's some way to put the parts in the gap, each square to its sides.
pub spec fn can_fit(sizes: [Dimensions], space: Space) -> Bool {
  any spots: List<Spot> { is_layout(spots, sizes, space) }
}

// There's some way to turn the parts so that they fit one after another, along the gap or across
// it.
spec fn fits_in_a_line(sizes: [Dimensions], space: Space) -> Bool {
  any line: List<Spot> {
    is_layout(line, sizes, space) and (runs_along(line) or runs_across(line))
  }
}

spec fn runs_along(line: [Spot]) -> Bool {
  every i in 1..line.size { line[i - 1].x + line[i - 1].length <= line[i].x }
}

spec fn runs_across(line: [Spot]) -> Bool {
  every i in 1..line.size { line[i - 1].y + line[i - 1].width <= line[i].y }
}

pub fn lay_out(sizes: [Dimensions], space: Space) -> List<Spot>? {
  claim if result is some(spots) { is_layout(spots, sizes, space) }
  claim if sizes.size <= 3 { (result is not none) == can_fit(sizes, space) }

  in_a_line(sizes, space)
}

// Lays the parts in one line, along the gap's length if they'll go, and otherwise across it.
fn in_a_line(sizes: [Dimensions], space: Space) -> List<Spot>? {
  claim if result is some(spots) { is_layout(spots, sizes, space) }
  claim (result is not none) == fits_in_a_line(sizes, space)

  if sizes.any(size => not is_under(size.height, space.height)) { return none }
  if line_up(sizes, space) is some(spots) { return spots }

  turned = Space { ..space, length: space.width, width: space.length }
  prove every line: List<Spot> {
    if is_layout(line, sizes, space) and runs_across(line) {
      is_layout(line.map(mirrored), sizes, turned) and runs_along(line.map(mirrored))
    }
  }

  (try line_up(sizes, turned)).map(mirrored)
}

fn mirrored(spot: Spot) -> Spot {
  Spot { x: spot.y, y: spot.x, length: spot.width, width: spot.length }
}

// Each part is turned to take up as little of the line as it can.
fn line_up(sizes: [Dimensions], space: Space) -> List<Spot>? {
  proved require every size in sizes { is_under(size.height, space.height) }
  claim if result is some(spots) { is_layout(spots, sizes, space) and runs_along(spots) }
  claim every line: List<Spot> {
    if is_layout(line, sizes, space) and runs_along(line) { result is not none }
  }

  var spots = List<Spot>(), x = 0
  for at, size in sizes {
    invariant every spot in spots { spot.x + spot.length <= x }

    // No other line has got this far in less room.
    invariant every line: List<Spot> {
      if is_layout(line, sizes, space) and runs_along(line) and at < line.size { x <= line[at].x }
    }

    (short, long) = (min(size.length, size.width), max(size.length, size.width))
    (length, width) = if is_under(long, space.width) { (short, long) } else { (long, short) }
    if not is_under(x + length, space.length) or not is_under(width, space.width) { return none }
    spots.push(Spot { x, y: 0, length, width })
    x += length
  }

  spots
}
