// Parts for the tests to use.
import ../notation/markings
import ./part { Dimensions, Part }
import ./units { Amount, BasisPoints, Kind, Microwatts, Millivolts, Tolerance }

pub const small = Dimensions { length: 2000, width: 1250, height: 600 }

pub fn amount(text: Str, kind: Kind = :resistor) -> Amount {
  markings.read(text, kind)?.amount else panic("a test's value should read")
}

pub fn resistor(
  text: Str,
  points: BasisPoints = 500,
  power: Microwatts = 250_000,
  voltage: Millivolts = 200_000,
) -> Part {
  Part {
    kind: :resistor,
    amount: amount(text),
    tolerance: Tolerance.even(points),
    max_voltage: voltage,
    max_power: power,
    package: :chip_0805,
    size: small,
  }
}

pub fn capacitor(text: Str, points: BasisPoints = 1000, voltage: Millivolts = 50_000) -> Part {
  Part {
    kind: :capacitor,
    amount: amount(text, :capacitor),
    tolerance: Tolerance.even(points),
    max_voltage: voltage,
    max_power: none,
    package: :chip_0805,
    size: small,
  }
}
