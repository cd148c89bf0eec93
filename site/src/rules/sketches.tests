// Generated drawers and requests for the tests to use.
import ./cabinet { Drawer }
import ./judge { Request }
import ./part { Dimensions, Part }
import ./space { Space }
import ./units { Allowance, Kind }

// Few enough choices that values tie, add up exactly and land right on the limits.
pub type Choice = Int where 0 <= it <= 11
pub data Sketch { value: Choice, tolerance: Choice, rating: Choice, size: Choice, count: Choice }

const tens_of_units = [1, 10, 10, 15, 20, 22, 30, 33, 47, 60, 100, 1000]

pub fn drawer_for(kind: Kind, sketch: Sketch) -> Drawer {
  part = Part {
    kind,
    amount: tens_of_units[sketch.value] * 10_000,
    tolerance: units.Tolerance {
      below: [0, 100, 500, 1000][sketch.tolerance % 4],
      above: [0, 100, 500, 1000, 0, 2000][sketch.tolerance % 6],
    },
    max_voltage: [50_000, 5000, 3000][sketch.rating % 3],
    max_power: if kind == :resistor {
      [250_000, 125_000, 62_500, 31_000][sketch.rating % 4]
    } else {
      none
    },
    package: :chip_0805,
    size: Dimensions { length: 2000 + 1000 * (sketch.size % 3), width: 1000, height: 500 },
  }

  Drawer { label: "", part, count: [3, 2, 1, 0][sketch.count % 4] }
}

// Each is above and then below, as it's written.
const errors = [
  (2000, 2000), (1000, 1000), (500, 500), (5000, 5000), (100, 100), (0, 0), (8000, 2000), (1000, 0),
  (0, 1000), (90_000, 0), (100, 6000), (3000, 500),
]

pub fn request_for(kind: Kind, sketch: Sketch) -> Request {
  (above, below) = errors[sketch.tolerance]
  Request {
    kind,
    amount: tens_of_units[sketch.value] * 10_000,
    error: Allowance { below, above },
    voltage: [0, 3000, 5000, 8000][sketch.rating % 4],
    space: [
      Space {},
      Space { length: 3000, width: 2000 },
      Space { length: 7000, width: 1000 },
      Space { length: 4000, width: 2000 },
    ][sketch.size % 4],
    max_parts: [3, 3, 2, 1][sketch.count % 4],
  }
}
