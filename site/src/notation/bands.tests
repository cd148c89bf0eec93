import ./markings
import ./quantities

fn ohms_and_points(text: Str) -> (Int, Int)? {
  reading = try read(text)
  (reading.amount / 1000, (try reading.tolerance).above)
}

test "three to six bands" {
  expect ohms_and_points("brown black orange") == (10_000, 2000)
  expect ohms_and_points("yellow violet red gold") == (4700, 500)
  expect ohms_and_points("yellow-purple-black-brown-brown") == (4700, 100)
  expect ohms_and_points("blue, grey, brown, black, red, red") == (681, 200)
  expect read("green white silver silver")?.amount == 590
}

test "a resistor that's held backward" {
  expect ohms_and_points("gold red violet yellow") == (4700, 500)
}

test "colors that make no resistor" {
  expect read(each("", "red red", "red gold red", "red red red white", "red red pink")) is none
  expect read("black black black") is none
}

test "the bands that a part is drawn with" {
  expect of(4_700_000, Tolerance.even(500)).map(names) == "yellow violet red gold"
  expect of(4_700_000, Tolerance.even(100)).map(names) == "yellow violet black brown brown"
  expect of(4_990_000, Tolerance.even(500)).map(names) == "yellow white white brown gold"
  expect of(470, Tolerance.even(100)).map(names) == "yellow violet silver brown"
  expect of(4_701_000, Tolerance.even(500)) is none
  expect of(4_700_000, Tolerance.even(300)) is none
}

test "bands read back as the part that they were drawn for" {
  tolerance = Tolerance.even(each(5, 10, 25, 50, 100, 200, 500, 1000))
  amount: Amount = each(100, 220, 499, 976) * Int(10).pow(each(1..=12))
  reading = read(names(of(amount, tolerance) else panic("three digits always have bands")))
  expect reading?.amount == amount and reading?.tolerance == tolerance
}

// The color code, as it's taught.
const digit_colors = [
  "black", "brown", "red", "orange", "yellow", "green", "blue", "violet", "gray", "white",
]

test "each color has its digit in each place, and its multiplier" {
  for digit, color in digit_colors {
    expect read("{color} brown black")?.amount == (10 * digit + 1) * 1000
    expect read("brown {color} black")?.amount == (10 + digit) * 1000
    expect read("brown black {color} black brown")?.amount == (100 + digit) * 1000
    expect read("brown black {color}")?.amount == 10_000 * Int(10).pow(digit)
  }

  expect read("brown black gold")?.amount == 1000 and read("brown black silver")?.amount == 100
}

// The milliohms and the tolerance's points that these colors stand for, in just this order.
fn as_taught(colors: [Band]) -> (Int, Int)? {
  count = if colors.size <= 4 { 2 } else { 3 }
  var number = 0
  for color in colors[..count] { number = 10 * number + try digit_colors.find(color.name) }
  if number == 0 { return none }

  points = if colors.size == 3 { 2000 } else { try colors[count + 1].tolerance }
  (number * Int(10).pow(colors[count].figure + 3), points)
}

test "colors mean what they do as typed, then what they do backward, and nothing else" (
  drawn: [Band; 6],
) {
  for size in 3..=6 {
    colors = drawn[..size]
    may_turn = size >= 5 or colors[0] is :gold | :silver
    var expected = List<(Int, Int)>()
    if as_taught(colors) is some(meaning) { expected.push(meaning) }
    if may_turn and as_taught(colors.reversed()) is some(meaning) {
      if expected.first()?.0 != meaning.0 { expected.push(meaning) }
    }

    found = markings.readings(names(colors), :resistor)
    expect found.map(it => (Int(it.amount), Int(it.tolerance?.above else 0))) == expected
  }
}

test "each color has its tolerance, or none" {
  tolerances = Band.all.filter_map(band => {
    "{band.name} {quantities.tolerance_text(try read("red red red {band.name}")?.tolerance)}"
  })

  expect tolerances == [
    "brown ±1%", "red ±2%", "green ±0.5%", "blue ±0.25%", "violet ±0.1%", "gray ±0.05%", "gold ±5%",
    "silver ±10%",
  ]
}

// What someone would call a color such as "#d42f25", going by its hue and how light it is.
fn color_name(paint: Str) -> Str {
  hex = paint[1..].parse_digits(16) else return "unclear"
  (red, green, blue) = (hex / 0x10000, hex / 0x100 % 0x100, hex % 0x100)
  brightest = max(red, max(green, blue))
  spread = brightest - min(red, min(green, blue))
  if spread < 20 { return neutral_name(brightest) }

  degrees = if brightest == red {
    60 * (green - blue) / spread
  } else if brightest == green {
    120 + 60 * (blue - red) / spread
  } else {
    240 + 60 * (red - green) / spread
  }

  hue_name(degrees, brightest)
}

table neutral_name(brightness: Int) -> Str {
  0..=50    => "black"
  100..=150 => "gray"
  175..=215 => "silver"
  240..=255 => "white"
  else      => "unclear"
}

table hue_name(degrees: Int, brightness: Int) -> Str {
  -10..=10  | 180..=255 => "red"
  15..=35   | 80..=150  => "brown"
  20..=35   | 220..=255 => "orange"
  38..=50   | 160..=215 => "gold"
  45..=62   | 230..=255 => "yellow"
  100..=150 | 110..=255 => "green"
  205..=240 | 150..=255 => "blue"
  265..=295 | 130..=255 => "violet"
  _         | _         => "unclear"
}

test "each band is painted the color that it's named for" {
  for band in Band.all { expect color_name(band.paint) == band.name }
}
