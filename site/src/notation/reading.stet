import ../rules/units { Amount, BasisPoints, Kind, Millivolts, Tolerance, whole }
import ./decimals
import ./spellings { is_tolerance_and_volts }

pub table Notation | label: Str {
  plain            | "a plain value"
  letter_code      | "a letter in place of the point"
  digit_code       | "digits and a count of zeros"
  eia_96           | "an EIA-96 code"
  color_bands      | "color bands"
  miscased         | "a prefix in the wrong case"
}

// One thing that a text could mean. Some markings also give the part's tolerance or voltage.
pub data Reading {
  kind: Kind,
  amount: Amount,
  notation: Notation,
  tolerance: Tolerance? = none,
  voltage: Millivolts? = none,
}

// Whether the likeliest of these readings has this value.
pub spec fn leads_with(readings: [Reading], amount: Int) -> Bool {
  readings.size > 0 and readings[0].amount == amount
}

// Adds the ratings that were typed after a marking. Where the two disagree, as in "1E104K 50V", the
// safer one counts.
pub fn Reading.rated(self, tolerance: Tolerance?, voltage: Millivolts?) -> Reading {
  claim result == Reading { ..self, tolerance: result.tolerance, voltage: result.voltage }
  claim result.promises_no_more_than(@tolerance, @voltage)
  claim result.promises_no_more_than(tolerance, voltage)
  claim result.voltage == voltage or result.voltage == @voltage

  Reading {
    ..self,
    tolerance: match (@tolerance, tolerance) {
      (some(a), some(b)) => Tolerance { below: max(a.below, b.below), above: max(a.above, b.above) }
      (some(only), none) | (none, some(only)) => only
      (none, none) => none
    },
    voltage: match (@voltage, voltage) {
      (some(a), some(b)) => min(a, b)
      (some(only), none) | (none, some(only)) => only
      (none, none) => none
    },
  }
}

spec fn Reading.promises_no_more_than(self, tolerance: Tolerance?, voltage: Millivolts?) -> Bool {
  (if voltage is some(most) { @voltage is some(own) and own <= most })
    and (if tolerance is some(least) {
      @tolerance is some(own) and own.below >= least.below and own.above >= least.above
    })
}

// Reads an ending such as "j", or the "k63" that stands for ±10% and 63 V on a film capacitor.
pub fn with_rating(take reading: Reading, ending: Str) -> Reading? {
  claim if result is some(rated) { rated.amount == old reading.amount }
  claim if ending.is_empty()
      or (old reading.kind == :capacitor and is_tolerance_and_volts(ending)) {
    result is not none
  }

  if ending.is_empty() { return reading }

  letter = ending.first_bytes(1)
  volts = ending[letter.size..]
  reading.tolerance = try lettered_tolerance(reading.kind, reading.amount, letter)
  if not volts.is_empty() {
    if reading.kind != :capacitor or not decimals.is_digits(volts) { return none }
    prove if is_tolerance_and_volts(ending) {
      value_of_digits(volts, 10) < 100_000
        and decimals.stands_for(volts, 3, value_of_digits(volts, 10) * 1000)
    }

    reading.voltage = try Millivolts.of(try decimals.read(volts, 3))
  }

  reading
}

// The tolerance that the letter after a value stands for, as the J does in "104J".
pub fn lettered_tolerance(kind: Kind, amount: Amount, letter: Str) -> Tolerance? {
  if letter == "z" { return Tolerance { below: 2000, above: 8000 } }
  points = try points_for(letter)
  is_in_picofarads = kind == :capacitor and amount <= 10_000 and points <= 200
  if not is_in_picofarads { return Tolerance.even(points) }

  // Up to 10 pF, C means ±0.25 pF and not ±0.25%. Rounding up keeps the whole of that range.
  Tolerance.even(try BasisPoints.of((points * 10 * whole).ceil_div(amount)))
}

table points_for(letter: Str) -> BasisPoints? {
  "b"  => 10
  "c"  => 25
  "d"  => 50
  "f"  => 100
  "g"  => 200
  "j"  => 500
  "k"  => 1000
  "m"  => 2000
  else => none
}
