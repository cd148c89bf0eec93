import json { Json }
import ./units { Amount, Kind, Microns, Microwatts, Millivolts, Tolerance }

// The room that a part's body takes, as it's usually mounted.
pub data Dimensions { length: Microns, width: Microns, height: Microns }

// What a part looks like.
pub type Body = chip | axial | disc | box | can

// A resistor has a power rating as well as a voltage rating, and a capacitor doesn't.
pub data Part {
  kind: Kind,
  amount: Amount,
  tolerance: Tolerance,
  max_voltage: Millivolts,
  max_power: Microwatts?,
  body: Body,
  size: Dimensions,
} where (kind == :resistor) == (max_power is not none)

pub Dimensions is Json
pub Body is Json
pub Part is Json

pub fn Part.area(self) -> Int { Int(@size.length) * @size.width }
