import ./model

const axial = Dimensions { length: 6000, width: 2000, height: 2000 }
const chip = Dimensions { length: 2000, width: 1000, height: 500 }

fn fits(sizes: [Dimensions], length: Microns?, width: Microns?, height: Microns? = none) -> Bool {
  lay_out(sizes, Space { length, width, height }) is not none
}

test "anything fits where there's no limit" (sizes: List<Dimensions>) {
  expect fits(sizes, none, none)
}

test "a part fits a gap of its own size, either way round" {
  expect fits([axial], 6000, 2000, height: 2000) and fits([axial], 2000, 6000)
  expect not fits([axial], 5999, 5999)
  expect not fits([axial], none, 1999)
  expect not fits([chip, axial], none, none, height: 1999)
}

test "parts lie side by side in a wide gap, and end to end in a narrow one" {
  expect fits([axial, axial], 6000, 4000) and not fits([axial, axial], 6000, 3999)
  expect fits([axial, axial], 12_000, 2000) and not fits([axial, axial], 11_999, 2000)
}

test "each part is turned by itself" {
  expect lay_out([axial, chip], Space { length: 7000, width: 2000 }) == [
    Spot { x: 0, y: 0, length: 6000, width: 2000 },
    Spot { x: 6000, y: 0, length: 1000, width: 2000 },
  ]
}

test "a gap's length and width can be given either way round" (
  sizes: [Dimensions; 3],
  a: Microns?,
  b: Microns?,
) {
  expect fits(sizes, a, b) == fits(sizes, b, a)
}

// Few enough lengths that parts often only just fit.
type Side = Int where 1 <= it <= 6

test "three parts are laid out just when trying every packing finds a way" (
  sides: [(Side, Side); 3],
) {
  sizes = sides.map(((length, width)) => Dimensions { length, width, height: 1 })
  for length in 1..=8 {
    space = Space { length, width: 6 }
    expect (lay_out(sizes, space) is not none) == model.fits(sizes, space)
  }
}
