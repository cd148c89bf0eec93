import json { Json }
import ./units { Amount, Kind, Microns, Microwatts, Millivolts, Tolerance }

// The room that a part's body takes, as it's usually mounted.
pub data Dimensions { length: Microns, width: Microns, height: Microns }

// What a part looks like.
pub type Body = chip | axial | disc | box | can

// The usual packages. Their sizes, and their ratings as resistors, are typical ones, which stand in
// when someone doesn't give their own.
pub table Package | label: Str | body: Body | microns: (Microns, Microns, Microns)
    | power: Microwatts? | voltage: Millivolts? {
  chip_0402     | "0402"         | :chip  | (1000, 500, 550)         | 62_500    | 50_000
  chip_0603     | "0603"         | :chip  | (1600, 800, 900)         | 100_000   | 50_000
  chip_0805     | "0805"         | :chip  | (2000, 1250, 1350)       | 125_000   | 150_000
  chip_1206     | "1206"         | :chip  | (3200, 1600, 1800)       | 250_000   | 200_000
  axial_eighth  | "axial 1/8 W"  | :axial | (3500, 1900, 1900)       | 125_000   | 150_000
  axial_quarter | "axial 1/4 W"  | :axial | (6500, 2500, 2500)       | 250_000   | 250_000
  axial_half    | "axial 1/2 W"  | :axial | (9000, 3500, 3500)       | 500_000   | 350_000
  axial_one     | "axial 1 W"    | :axial | (11_000, 4500, 4500)     | 1_000_000 | 350_000
  disc          | "ceramic disc" | :disc  | (5000, 3000, 7000)       | none      | none
  box           | "film box"     | :box   | (7200, 3500, 7500)       | none      | none
  small_can     | "small can"    | :can   | (4000, 4000, 7000)       | none      | none
  medium_can    | "medium can"   | :can   | (6300, 6300, 11_000)     | none      | none
  large_can     | "large can"    | :can   | (10_000, 10_000, 16_000) | none      | none
}

pub fn Package.size(self) -> Dimensions {
  Dimensions { length: @microns.0, width: @microns.1, height: @microns.2 }
}

pub fn Package.suits(self, kind: Kind) -> Bool {
  @body == :chip or (@body == :axial) == (kind == :resistor)
}

// A resistor has a power rating as well as a voltage rating, and a capacitor doesn't.
pub data Part {
  kind: Kind,
  amount: Amount,
  tolerance: Tolerance,
  max_voltage: Millivolts,
  max_power: Microwatts?,
  package: Package,
  size: Dimensions,
} where (kind == :resistor) == (max_power is not none)

pub Dimensions is Json
pub Package is Json
pub Part is Json

pub fn Part.area(self) -> Int { Int(@size.length) * @size.width }
