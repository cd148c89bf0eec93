// The figures that are shown for a match. Each is rounded the cautious way: a range outward, and a
// load upward.
import big { Integer }
import ../notation/decimals
import ../notation/quantities { amount_text, percent_text, power_text, voltage_text }
import ../rules/cabinet { Pick, uses }
import ../rules/fraction { Fraction }
import ../rules/judge { Arrangement }
import ../rules/load
import ../rules/physics { at_most, is_positive, ratio }
import ../rules/range { Range }
import ../rules/shape { Wiring }
import ../rules/units { Amount, Kind, Millivolts, whole }

pub fn range_text(kind: Kind, range: Range) -> Text {
  "{end_text(kind, range.low, :floor)} to {end_text(kind, range.high, :ceiling)}"
}

// A range counts in ten-thousandths of an Amount's unit, which is four more decimal places.
fn end_text(kind: Kind, end: Fraction, rounding: Round) -> Text {
  (digits, zeros) = to_figures(end, 5, rounding)
  (prefix, places) = quantities.prefix_for(kind, Int(i128(digits) * power_of_ten(zeros) / whole))
  "{decimals.write(digits, places + 4 - zeros)} {prefix}{kind.symbol}"
}

// Rounds to a whole number of so many significant figures, and returns those and a count of zeros.
fn to_figures(number: Fraction, figures: Int, rounding: Round) -> (Int, Int) {
  claim if is_positive(number.value()) {
    rounded = ratio(result.0 * Int(10).power(result.1))
    (rounding != :floor or at_most(rounded, number.value()))
      and (rounding != :ceiling or at_most(number.value(), rounded))
  }

  all = divide(number.top, number.bottom, rounding)
  zeros = max(all.decimal().size - figures, 0)
  (to_int(divide(all, Integer.from_i128(power_of_ten(zeros)), rounding)), zeros)
}

fn power_of_ten(zeros: Int) -> i128 { i128(Int(10).pow(zeros)) }

fn divide(top: Integer, bottom: Integer, rounding: Round) -> Integer {
  top.div_rounded(bottom, rounding) else panic("a fraction's bottom is never zero")
}

fn to_int(number: Integer) -> Int { number.to_int() else panic("a match's figures are small") }

// How far each end of a range is from the wanted value, in basis points.
pub fn offsets(range: Range, wanted: Amount) -> (Int, Int) {
  claim if is_positive(range.low.value()) {
    at_most(ratio(wanted * (whole + result.0)), range.low.value())
  }

  claim if is_positive(range.high.value()) {
    at_most(range.high.value(), ratio(wanted * (whole + result.1)))
  }

  low = divide(range.low.top, range.low.bottom.mul_int(wanted), :floor)
  high = divide(range.high.top, range.high.bottom.mul_int(wanted), :ceiling)
  (to_int(low) - whole, to_int(high) - whole)
}

pub fn offset_text(points: Int) -> Text {
  sign = if points < 0 { "−" } else if points > 0 { "+" } else { "" }
  "{sign}{percent_text(points.abs())}"
}

// What an arrangement needs from one drawer, and the most that any of those parts has to bear.
// Only parts that were taken for a lower voltage can be overloaded, and their figures aren't shown.
pub data Need {
  pick: Pick,
  count: Int,
  millivolts: Int,
  microwatts: Int,
  is_overloaded: Bool = false,
}

pub fn needs(arrangement: Arrangement, voltage: Millivolts) -> List<Need> {
  // No part that's past its rating is shown as if it were within it.
  claim every at, pick in arrangement.picks {
    load.peak_is_rated(arrangement.shape, arrangement.parts(), at, voltage)
      or any need in result { need.pick.id == pick.id and need.is_overloaded }
  }

  var found = Map<Int, Need>()
  for at, pick in arrangement.picks {
    invariant every id, need in found { need.pick.id == id }
    invariant every done in 0..at {
      load.peak_is_rated(arrangement.shape, arrangement.parts(), done, voltage)
        or found.get(arrangement.picks[done].id)?.is_overloaded == true
    }

    count = uses(arrangement.picks, pick.id)
    edit need = found.get_or_insert(pick.id, Need { pick, count, millivolts: 0, microwatts: 0 })
    if not load.is_rated(arrangement.shape, arrangement.parts(), at, voltage) {
      need.is_overloaded = true
      continue
    }

    peak = load.peak(arrangement.shape, arrangement.parts(), at, voltage)
    need.millivolts = max(need.millivolts, rounded_up(peak.millivolts, pick.part.max_voltage))
    need.microwatts = max(need.microwatts, rounded_up(peak.microwatts, pick.part.max_power else 0))
  }

  found.values()
}

// A match's loads are within its ratings, so rounding mustn't make one look as if it weren't.
fn rounded_up(peak: Fraction, rating: Int) -> Int {
  claim result <= rating
  claim if is_positive(peak.value()) and at_most(peak.value(), ratio(rating)) {
    at_most(peak.value(), ratio(result))
  }

  (digits, zeros) = to_figures(peak, 3, :ceiling)
  min(digits * Int(10).pow(zeros), rating)
}

pub fn Need.load_text(self) -> Text {
  if @is_overloaded {
    power = if @pick.part.max_power is some(most) { "{power_text(most)} and " } else { "" }
    return "Overloaded: it's only rated for {power}{voltage_text(@pick.part.max_voltage)}"
  }

  volts = "{voltage_text(@millivolts)} of its {voltage_text(@pick.part.max_voltage)}"
  max_power = @pick.part.max_power else return "Bears up to {volts}"
  "Bears up to {power_text(@microwatts)} of its {power_text(max_power)}, and {volts}"
}

pub fn formula(arrangement: Arrangement) -> Text {
  (shape, kind) = (arrangement.shape, arrangement.picks[0].part.kind)
  values = arrangement.parts().map(part => amount_text(kind, part.amount))
  if shape.count == 1 { return values[0] }

  rest = values[1..].join(" {sign(shape.inner, kind)} ")
  is_mixed = shape.count == 3 and shape.inner != shape.outer
  "{values[0]} {sign(shape.outer, kind)} {if is_mixed { "({rest})" } else { rest }}"
}

// Capacitors in a row don't add up, so a plus sign would mislead.
table sign(wiring: Wiring, kind: Kind) -> Str {
  :parallel | _          => "∥"
  :series   | :resistor  => "+"
  :series   | :capacitor => "then"
}
