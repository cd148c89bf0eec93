// Exact fractions, so that a range that ends right on a limit is judged rightly.
import big { Integer }
import ./physics { Ratio, at_most, one_over, plus, ratio, times }

pub data Fraction { top: Integer, bottom: Integer }

pub spec fn Fraction.value(self) -> Ratio { Ratio { top: @top.value(), bottom: @bottom.value() } }

pub fn Fraction.whole(take number: Integer) -> Fraction {
  claim result.value() == ratio(number.value())

  Fraction { top: number, bottom: Integer.from_int(1) }
}

pub fn Fraction.from_int(number: Int) -> Fraction {
  claim result.value() == ratio(number)

  Fraction.whole(Integer.from_int(number))
}

pub fn Fraction.add(self, other: Fraction) -> Fraction {
  claim result.value() == plus(@value(), other.value())

  Fraction {
    top: @top.mul(other.bottom).add(other.top.mul(@bottom)),
    bottom: @bottom.mul(other.bottom),
  }
}

pub fn Fraction.mul(self, other: Fraction) -> Fraction {
  claim result.value() == times(@value(), other.value())

  Fraction { top: @top.mul(other.top), bottom: @bottom.mul(other.bottom) }
}

pub fn Fraction.reciprocal(self) -> Fraction {
  claim result.value() == one_over(@value())

  Fraction { top: @bottom, bottom: @top }
}

pub fn Fraction.is_at_most(self, other: Fraction) -> Bool {
  claim result == at_most(@value(), other.value())

  @top.mul(other.bottom).compare(other.top.mul(@bottom)) <= 0
}
