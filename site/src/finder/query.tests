import ../rules/units { Allowance }

const blank = Query {
  kind: :resistor,
  value: "",
  error: "2",
  volts: "5",
  length: "",
  width: "",
  height: "",
  parts: 3,
}

// Writes figures × 10^zeros by moving the point, so that no writer of the program's is relied on.
fn shifted(figures: Int, zeros: Int) -> Text {
  if zeros >= 0 { return "{figures}{"0".repeat(zeros)}" }
  digits = figures.zero_pad(1 - zeros)
  "{digits[..digits.size + zeros]}.{digits[digits.size + zeros..]}"
}

// Each ending, and its power of ten in ohms or picofarads.
table endings(kind: Kind) -> List<(Str, Int)> {
  :resistor  => [
    ("R", 0),
    (" ohms", 0),
    ("Ω", 0),
    (" mΩ", -3),
    (" milliohms", -3),
    (" kΩ", 3),
    ("\u{a0}k\u{2126}", 3),
    (" kilohm", 3),
    (" kilo ohms", 3),
    ("k 5%", 3),
    ("\u{202f}M\u{3c9}", 6),
    ("meg", 6),
    (" megaohms", 6),
    (" GΩ", 9),
  ]
  :capacitor => [
    ("p", 0),
    (" picofarads", 0),
    ("nF", 3),
    (" nanofarad", 3),
    ("nJ63", 3),
    (" µF", 6),
    ("\u{3bc}", 6),
    (" microfarads", 6),
    (" mfd", 6),
    ("MF", 6),
    ("uF, 50 V, ±10 %", 6),
    (" mF", 9),
    (" millifarads", 9),
    (" farads", 12),
  ]
}

fn request_for(kind: Kind, value: Str) -> Request? { Query { ..blank, kind, value }.request() }

type Figures = Int where 1 <= it <= 999
type Zeros = Int where -3 <= it <= 8

// This goes past what's proved, to words, commas and ratings after the value.
test "every ending makes the same request" (kind: Kind, figures: Figures, zeros: Zeros) {
  wanted = Request {
    kind,
    amount: figures * Int(10).pow(zeros + 3),
    error: Allowance.even(200),
    voltage: 5000,
  }

  for (ending, power) in endings(kind) {
    number = shifted(figures, zeros - power)
    expect request_for(kind, "{number}{ending}") == wanted

    // Before three digits, a comma would group thousands.
    if (number.cut('.').1 else "").size != 3 {
      expect request_for(kind, "{number.replace(".", ",")}{ending}") == wanted
    }
  }
}

test "every marking of a two-figure capacitor makes the same request" {
  for figures in 10..=99 {
    for zeros in 1..=7 {
      wanted = request_for(:capacitor, "{shifted(figures, zeros).with_commas()} pF")
      expect wanted?.amount == figures * Int(10).pow(zeros + 3)
      for marking in [
        "{figures}{zeros}",
        "{figures}{zeros}G",
        "1H{figures}{zeros}K",
        "{figures}{zeros}M 16V",
      ] {
        expect request_for(:capacitor, marking) == wanted
      }

      if zeros <= 4 {
        expect request_for(:capacitor, shifted(figures, zeros - 6)) == wanted
      }
    }
  }
}

test "each limit goes to its own place in the request" {
  query = Query {
    ..blank,
    value: "1k",
    error: "0.5",
    volts: "3V3",
    length: "7",
    width: " ",
    height: "2 mm",
    parts: 2,
  }

  expect query.request() == Request {
    kind: :resistor,
    amount: 1_000_000,
    error: Allowance.even(50),
    voltage: 3300,
    space: Space { length: 7000, height: 2000 },
    max_parts: 2,
  }

  expect Query { ..query, width: "wide" }.request() is none
}

test "another meaning that's offered is read as just that when it's picked" (
  kind: Kind,
  amount: Amount,
  current: Kind,
) {
  spelled = quantities.amount_text(kind, amount)
  expect markings.kind_of(spelled, current) == kind and request_for(kind, spelled)?.amount == amount
}

test "any request can be put back in the fields" (request: Request) {
  expect Query.of(request).request() == request
}
