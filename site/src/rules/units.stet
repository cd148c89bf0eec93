// Every quantity is a whole number of a small unit, so two spellings of one value can't differ by
// a rounding error.
import json { Json }

pub table Kind | title: Str  | symbol: Str {
  resistor     | "Resistor"  | "Ω"
  capacitor    | "Capacitor" | "F"
}

pub Kind is Json

pub fn Kind.other(self) -> Kind {
  if self == :resistor { :capacitor } else { :resistor }
}

// A part's value, in thousandths of an ohm or of a picofarad. That reaches 1 TΩ, or 1 F.
pub type Amount = Int where 1 <= it <= 1_000_000_000_000_000

// A share of a value in hundredths of a percent, which is always less than the whole.
pub type BasisPoints = Int where 0 <= it < whole
pub const whole = 10_000

pub type Millivolts = Int where 0 <= it <= 100_000_000
pub type Microwatts = Int where 1 <= it <= 10_000_000_000
pub type Microns = Int where 1 <= it <= 10_000_000

// How far a part may be from its marked value. Some capacitors are lopsided, as in +80/−20%.
pub data Tolerance { below: BasisPoints, above: BasisPoints }

pub Tolerance is Json

pub fn Tolerance.even(points: BasisPoints) -> Tolerance {
  Tolerance { below: points, above: points }
}

// How far a request lets a value be from the wanted one, each way, in hundredths of a percent.
pub data Allowance { below: BasisPoints, above: Excess }

pub type Excess = Int where 0 <= it <= 9 * whole

pub Allowance is Json

pub fn Allowance.even(points: BasisPoints) -> Allowance {
  Allowance { below: points, above: points }
}
