// The ways to wire up to three parts.
import json { Json }
import ./units { Kind }

pub type Wiring = series | parallel

// The first part is wired by `outer` to the rest. If the rest are two parts, they're wired to each
// other by `inner`. Every circuit of up to three parts between two terminals is one of these.
pub table Shape | count: Int | outer: Wiring | inner: Wiring | title: Str {
  single        | 1          | :parallel     | :parallel     | "One part"
  series_2      | 2          | :series       | :parallel     | "Two in a row"
  parallel_2    | 2          | :parallel     | :parallel     | "Two side by side"
  series_3      | 3          | :series       | :series       | "Three in a row"
  parallel_3    | 3          | :parallel     | :parallel     | "Three side by side"
  before_a_pair | 3          | :series       | :parallel     | "One, then two side by side"
  beside_a_row  | 3          | :parallel     | :series       | "One beside two in a row"
}

pub Shape is Json

// Whether values add up in this wiring. Otherwise their reciprocals do.
pub fn Wiring.adds(self, kind: Kind) -> Bool { (self == :series) == (kind == :resistor) }

pub fn Wiring.pair(self) -> Shape {
  if self == :series { :series_2 } else { :parallel_2 }
}
