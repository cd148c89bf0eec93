// Whether some parts fit in a gap on the board, and where each one goes.
import json { Json }
import ./part { Dimensions }
import ./units { Microns }

// A side that's none has no limit.
pub data Space { length: Microns? = none, width: Microns? = none, height: Microns? = none }

pub Space is Json

// The rectangle that one part covers. `x` runs along the gap's length, and `y` along its width.
pub data Spot { x: Int, y: Int, length: Microns, width: Microns }

fn is_under(size: Int, limit: Int?) -> Bool { size <= (limit else size) }

// Each part has a spot of its own size inside the gap, and no two overlap.
pub spec fn is_layout(spots: [Spot], sizes: [Dimensions], space: Space) -> Bool {
  spots.size == sizes.size and every i in 0..spots.size {
    is_spot_for(spots[i], sizes[i], space) and every j in 0..i { are_apart(spots[j], spots[i]) }
  }
}

spec fn is_spot_for(spot: Spot, size: Dimensions, space: Space) -> Bool {
  footprint = (spot.length, spot.width)
  (footprint == (size.length, size.width) or footprint == (size.width, size.length))
    and spot.x >= 0
    and spot.y >= 0
    and (if space.length is some(length) { spot.x + spot.length <= length })
    and (if space.width is some(width) { spot.y + spot.width <= width })
    and (if space.height is some(height) { size.height <= height })
}

spec fn are_apart(a: Spot, b: Spot) -> Bool { is_before(a, b) or is_before(b, a) }

spec fn is_before(a: Spot, b: Spot) -> Bool { a.x + a.length <= b.x or a.y + a.width <= b.y }

// There's some way to put the parts in the gap, each square to its sides.
pub spec fn can_fit(sizes: [Dimensions], space: Space) -> Bool {
  any spots: List<Spot> { is_layout(spots, sizes, space) }
}

// There's some way to turn the parts so that they fit one after another, along the gap or across
// it.
spec fn fits_in_a_line(sizes: [Dimensions], space: Space) -> Bool {
  any line: List<Spot> {
    is_layout(line, sizes, space) and (runs_along(line) or runs_across(line))
  }
}

spec fn runs_along(line: [Spot]) -> Bool {
  every i in 1..line.size { line[i - 1].x + line[i - 1].length <= line[i].x }
}

spec fn runs_across(line: [Spot]) -> Bool {
  every i in 1..line.size { line[i - 1].y + line[i - 1].width <= line[i].y }
}

// Lays the parts in a line if they'll go. Three that won't may fit with one across the others'
// ends.
pub fn lay_out(sizes: [Dimensions], space: Space) -> List<Spot>? {
  claim if result is some(spots) { is_layout(spots, sizes, space) }
  claim if sizes.size <= 3 { (result is not none) == can_fit(sizes, space) }

  if sizes.any(size => not is_under(size.height, space.height)) { return none }
  if in_a_line(sizes, space) is some(spots) { return spots }

  prove every spots: List<Spot> {
    if is_layout(spots, sizes, space) and sizes.size <= 3 {
      spots.size == 3 and has_one_across(spots[0], spots[1], spots[2], space)
    }
  } by {
    if is_layout(spots, sizes, space) and sizes.size <= 3 {
      is_a_line_or_has_one_across(spots, sizes, space)
    }
  }

  [a, b, c] = sizes else return none
  if one_across(a, b, c, space) is some((first, second, third)) { return [first, second, third] }
  if one_across(b, a, c, space) is some((first, second, third)) { return [second, first, third] }
  (first, second, third) = try one_across(c, a, b, space)
  [second, third, first]
}

// Puts `a` across the ends of the other two, which run along the gap or else across it.
fn one_across(a: Dimensions, b: Dimensions, c: Dimensions, space: Space) -> (Spot, Spot, Spot)? {
  if one_then_two(a, b, c, space) is some(spots) { return spots }
  (first, second, third) = try one_then_two(a, b, c, space.turned())
  (mirrored(first), mirrored(second), mirrored(third))
}

// The first part leaves as much of the length as it can, and the others as much of the width.
fn one_then_two(a: Dimensions, b: Dimensions, c: Dimensions, space: Space) -> (Spot, Spot, Spot)? {
  first = shortest(a, space.width)
  left = space.length.map(length => length - first.length)
  second = Spot { ..mirrored(shortest(b, left)), x: first.length }
  third = Spot { ..mirrored(shortest(c, left)), x: first.length, y: second.width }
  if is_inside(first, space) and is_inside(second, space) and is_inside(third, space) {
    (first, second, third)
  } else {
    none
  }
}

// A part in the corner, turned to take up as little length as it can within this width.
fn shortest(size: Dimensions, width: Int?) -> Spot {
  (short, long) = (min(size.length, size.width), max(size.length, size.width))
  spot = Spot { x: 0, y: 0, length: short, width: long }
  if is_under(long, width) { spot } else { mirrored(spot) }
}

fn is_inside(spot: Spot, space: Space) -> Bool {
  is_under(spot.x + spot.length, space.length) and is_under(spot.y + spot.width, space.width)
}

fn Space.turned(self) -> Space { Space { ..self, length: @width, width: @length } }

// Lays the parts in one line, along the gap's length if they'll go, and otherwise across it.
fn in_a_line(sizes: [Dimensions], space: Space) -> List<Spot>? {
  proved require every size in sizes { is_under(size.height, space.height) }
  claim if result is some(spots) { is_layout(spots, sizes, space) }
  claim (result is not none) == fits_in_a_line(sizes, space)

  if line_up(sizes, space) is some(spots) { return spots }

  turned = space.turned()
  prove every line: List<Spot> {
    if is_layout(line, sizes, space) and runs_across(line) {
      is_layout(line.map(mirrored), sizes, turned) and runs_along(line.map(mirrored))
    }
  }

  (try line_up(sizes, turned)).map(mirrored)
}

fn mirrored(spot: Spot) -> Spot {
  Spot { x: spot.y, y: spot.x, length: spot.width, width: spot.length }
}

// Each part is turned to take up as little of the line as it can.
fn line_up(sizes: [Dimensions], space: Space) -> List<Spot>? {
  proved require every size in sizes { is_under(size.height, space.height) }
  claim if result is some(spots) { is_layout(spots, sizes, space) and runs_along(spots) }
  claim every line: List<Spot> {
    if is_layout(line, sizes, space) and runs_along(line) { result is not none }
  }

  var spots = List<Spot>(), x = 0
  for at, size in sizes {
    invariant every spot in spots { spot.x + spot.length <= x }

    // No other line has got this far in less room.
    invariant every line: List<Spot> {
      if is_layout(line, sizes, space) and runs_along(line) and at < line.size { x <= line[at].x }
    }

    spot = Spot { ..shortest(size, space.width), x }
    if not is_inside(spot, space) { return none }
    x += spot.length
    spots.push(spot)
  }

  spots
}

spec fn has_one_across(a: Spot, b: Spot, c: Spot, space: Space) -> Bool {
  goes_across(a, b, c, space) or goes_across(b, a, c, space) or goes_across(c, a, b, space)
}

// Whether `a` would fit across the ends of the other two, with all three turned as they are.
spec fn goes_across(a: Spot, b: Spot, c: Spot, space: Space) -> Bool {
  is_room_along(a, b, c, space)
    or is_room_along(mirrored(a), mirrored(b), mirrored(c), space.turned())
}

spec fn is_room_along(a: Spot, b: Spot, c: Spot, space: Space) -> Bool {
  (if space.length is some(length) { a.length + max(b.length, c.length) <= length })
    and (if space.width is some(width) { max(a.width, b.width + c.width) <= width })
}

// However three parts lie, a straight cut separates one of them from the other two. Pushing them
// into the corner then gives a line, or one across the others' ends.
proof fn is_a_line_or_has_one_across(spots: [Spot], sizes: [Dimensions], space: Space) {
  require is_layout(spots, sizes, space) and sizes.size <= 3
  claim fits_in_a_line(sizes, space)
    or (spots.size == 3 and has_one_across(spots[0], spots[1], spots[2], space))

  match spots {
    [a, b] => {
      along = [Spot { ..a, x: 0 }, Spot { ..b, x: a.length }]
      across = [Spot { ..a, y: 0 }, Spot { ..b, y: a.width }]
      prove (is_layout(along, sizes, space) and runs_along(along))
        or (is_layout(across, sizes, space) and runs_across(across))
    }
    [a, b, c] => {
      along = [Spot { ..a, x: 0 }, Spot { ..b, x: a.length }, Spot { ..c, x: a.length + b.length }]
      across = [Spot { ..a, y: 0 }, Spot { ..b, y: a.width }, Spot { ..c, y: a.width + b.width }]
      prove (is_layout(along, sizes, space) and runs_along(along))
        or (is_layout(across, sizes, space) and runs_across(across))
        or has_one_across(a, b, c, space)
    }
    else => {}
  }
}
