import ../rules/units { Tolerance }

fn first(text: Str, kind: Kind) -> Reading? { read(text, kind).first() }

// The voltage codes as makers' catalogs list them, in volts.
const catalog = [
  ("0e", "2.5"), ("0g", "4"), ("0j", "6.3"), ("1a", "10"), ("1c", "16"), ("1d", "20"), ("1e", "25"),
  ("1v", "35"), ("1g", "40"), ("1h", "50"), ("1j", "63"), ("2a", "100"), ("2c", "160"),
  ("2d", "200"), ("2e", "250"), ("2v", "350"), ("2g", "400"), ("2h", "500"), ("2j", "630"),
  ("3a", "1000"), ("3d", "2000"),
]

test "each voltage code has the catalogs' figure" {
  for (code, volts) in catalog {
    reading = first("{code}104k", :capacitor) else panic("{code} is a voltage code")
    expect reading.voltage.map(it => decimals.write(it, 3)) == volts
    expect reading.amount == 100_000_000 and reading.tolerance == Tolerance.even(1000)
  }
}

test "no other letter is taken for a voltage, and a resistor has no voltage code" {
  for letter in "bfiklmnopqrstuwxyz".chars { expect first("1{letter}104k", :capacitor) is none }
  expect first("4a104k", :capacitor) is none and first("1h104k", :resistor) is none
}

test "no tantalum's voltage letter is taken for a tolerance" {
  // Each letter, and about the smallest value that's made at its voltage, in nanofarads.
  smallest = [
    ("g", 1500), ("j", 1500), ("a", 1000), ("c", 470), ("d", 100), ("e", 100), ("v", 100),
    ("h", 100),
  ]

  for (letter, nanofarads) in smallest {
    for figures in [10, 15, 22, 33, 47, 68] {
      for zeros in 4..=8 {
        if figures * Int(10).pow(zeros - 3) < nanofarads { continue }

        // A last 8 can also mean a ceramic of under 1 pF, whose letter is a tolerance.
        expect read("{figures}{zeros}{letter}", :capacitor)
          .all(reading => reading.tolerance is none or reading.amount < 1000)
      }
    }
  }
}

test "a letter is still a tolerance where it can't be a voltage" {
  (text, kind, points) = each(
    ("683d", Kind.capacitor, 50),
    ("105j", Kind.capacitor, 500),
    ("105g", Kind.capacitor, 200),
    ("106k", Kind.capacitor, 1000),
    ("2a475j", Kind.capacitor, 500),
    ("106j", Kind.resistor, 500),
  )
  expect first(text, kind)?.tolerance == Tolerance.even(points)
}

test "each EIA-96 code has the value that defines the series" {
  // In thousandths of an ohm.
  letters = [
    ('z', 1), ('y', 10), ('x', 100), ('a', 1000), ('b', 10_000), ('c', 100_000), ('d', 1_000_000),
    ('e', 10_000_000), ('f', 100_000_000),
  ]

  for step in 0..96 {
    // The series climbs a decade in 96 equal ratios, each rounded to three figures.
    figures = (100.0 * F64(10).pow(F64(step) / 96.0)).round().to_int_clamped(0, 1000)
    for (letter, unit) in letters {
      expect read("{(step + 1).zero_pad(2)}{Char(letter)}", :resistor) == [
        Reading {
          kind: :resistor,
          amount: figures * unit,
          notation: :eia_96,
          tolerance: Tolerance.even(100),
        },
      ]
    }
  }
}

test "EIA-96 has no other letters, and isn't for capacitors" {
  for letter in "ghijklmnopqrstuvw".chars { expect first("01{letter}", :resistor) is none }
  expect first("01c", :capacitor) is none
}
