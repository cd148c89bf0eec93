// To one resistor, the rest of an arrangement is a voltage divider. If its own value is x, then it
// gets gain·x / (slope·x + offset) of the voltage. That one formula serves for every shape.
import big { Integer }
import ./fraction { Fraction }
import ./part { Part }
import ./physics { Ratio, at_most, highest, lowest, ratio }
import ./range { high_end, low_end }
import ./shape { Shape }

pub data Divider { gain: Integer, slope: Integer, offset: Integer }

pub spec data Terms { gain: Int, slope: Int, offset: Int }

pub spec fn Divider.terms(self) -> Terms {
  Terms { gain: @gain.value(), slope: @slope.value(), offset: @offset.value() }
}

pub spec fn is_divider(terms: Terms) -> Bool {
  terms.gain > 0 and terms.slope > 0 and terms.offset >= 0
}

pub spec fn share(terms: Terms, x: Ratio) -> Ratio {
  Ratio { top: terms.gain * x.top, bottom: terms.slope * x.top + terms.offset * x.bottom }
}

// The divider that gives a resistor the most voltage. Whatever is in a row with it is at its
// lowest, and whatever is beside it is at its highest.
pub fn harshest(shape: Shape, parts: [Part], at: Size) -> Divider {
  require parts.size == shape.count and at < shape.count
  claim result.terms() == terms_of(shape, parts.map(lowest), parts.map(highest), at)

  match (shape, at) {
    (:series_2, _) => in_a_row_with(low_end(parts[1 - at]))
    (:series_3, _) => in_a_row_with(low_end(parts[(at + 1) % 3]).add(low_end(parts[(at + 2) % 3])))
    (:beside_a_row, 1 | 2) => in_a_row_with(low_end(parts[3 - at]))
    (:before_a_pair, 0) => {
      (b, c) = (low_end(parts[1]), low_end(parts[2]))
      Divider { gain: b.add(c), slope: b.add(c), offset: b.mul(c) }
    }
    (:before_a_pair, _) => {
      (first, beside) = (low_end(parts[0]), high_end(parts[3 - at]))
      Divider { gain: beside, slope: first.add(beside), offset: first.mul(beside) }
    }
    else => in_a_row_with(Integer.from_int(0))
  }
}

fn in_a_row_with(take resistance: Integer) -> Divider {
  Divider { gain: Integer.from_int(1), slope: Integer.from_int(1), offset: resistance }
}

pub fn Divider.share_at(self, x: Fraction) -> Fraction {
  claim result.value() == share(@terms(), x.value())

  Fraction { top: @gain.mul(x.top), bottom: @slope.mul(x.top).add(@offset.mul(x.bottom)) }
}

// The value at which a resistor gets hottest. That's where it matches the rest of the circuit,
// which may be in the middle of its tolerance and not at either end.
pub fn Divider.hottest(self, part: Part) -> Fraction {
  claim result.value() == hottest_of(@terms(), lowest(part), highest(part))

  (low, high) = (Fraction.whole(low_end(part)), Fraction.whole(high_end(part)))
  matched = Fraction { top: @offset, bottom: @slope }
  if matched.is_at_most(low) { low } else if high.is_at_most(matched) { high } else { matched }
}

pub spec fn hottest_of(terms: Terms, low: Int, high: Int) -> Ratio {
  matched = Ratio { top: terms.offset, bottom: terms.slope }
  if at_most(matched, ratio(low)) { return ratio(low) }
  if at_most(ratio(high), matched) { ratio(high) } else { matched }
}

pub spec fn terms_of(shape: Shape, lows: [Int], highs: [Int], at: Int) -> Terms {
  require lows.size == shape.count and highs.size == shape.count and 0 <= at < shape.count

  match (shape, at) {
    (:series_2, _) => Terms { gain: 1, slope: 1, offset: lows[1 - at] }
    (:series_3, _) => Terms { gain: 1, slope: 1, offset: lows[(at + 1) % 3] + lows[(at + 2) % 3] }
    (:beside_a_row, 1 | 2) => Terms { gain: 1, slope: 1, offset: lows[3 - at] }
    (:before_a_pair, 0) => Terms {
      gain: lows[1] + lows[2],
      slope: lows[1] + lows[2],
      offset: lows[1] * lows[2],
    }
    (:before_a_pair, _) => Terms {
      gain: highs[3 - at],
      slope: lows[0] + highs[3 - at],
      offset: lows[0] * highs[3 - at],
    }
    else => Terms { gain: 1, slope: 1, offset: 0 }
  }
}
