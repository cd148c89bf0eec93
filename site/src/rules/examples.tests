// Parts for the tests to use.
import ../notation/markings
import ./cabinet { Cabinet, Drawer }
import ./part { Dimensions, Package, Part }
import ./units { Amount, BasisPoints, Kind, Microwatts, Millivolts, Tolerance }

pub const small = Dimensions { length: 2000, width: 1250, height: 600 }

pub fn amount(text: Str, kind: Kind = :resistor) -> Amount {
  markings.read(text, kind)?.amount else panic("a test's value should read")
}

pub fn resistor(
  text: Str,
  points: BasisPoints = 500,
  power: Microwatts = 250_000,
  voltage: Millivolts = 200_000,
) -> Part {
  Part {
    kind: :resistor,
    amount: amount(text),
    tolerance: Tolerance.even(points),
    max_voltage: voltage,
    max_power: power,
    package: :chip_0805,
    size: small,
  }
}

pub fn capacitor(text: Str, points: BasisPoints = 1000, voltage: Millivolts = 50_000) -> Part {
  Part {
    kind: :capacitor,
    amount: amount(text, :capacitor),
    tolerance: Tolerance.even(points),
    max_voltage: voltage,
    max_power: none,
    package: :chip_0805,
    size: small,
  }
}

// A kit is the 672 E96 values from 1 Ω to 9.76 MΩ, at 1%, in one package, with 25 of each.
pub fn kits(packages: [Package]) -> Cabinet {
  var drawers = List<Drawer>()
  for package in packages {
    for step in 0..672 {
      figures = (100.0 * F64(10).pow(F64(step % 96) / 96.0)).round().to_int_clamped(0, 1000)
      part = Part {
        kind: :resistor,
        amount: figures * Int(10).pow(1 + step / 96),
        tolerance: Tolerance.even(100),
        max_voltage: package.voltage else panic("a kit's package is a resistor's"),
        max_power: package.power,
        package,
        size: package.size(),
      }

      drawers.push(Drawer { label: "R{drawers.size + 1}", part, count: 25 })
    }
  }

  Cabinet.of(drawers)
}
