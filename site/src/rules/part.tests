import ../notation/quantities { power_text, read_power, size_text, voltage_text }

// What a package gives a part whose owner enters no figures of their own.
fn datasheet(package: Package) -> Text {
  ratings = [package.power.map(it => power_text(it)), package.voltage.map(it => voltage_text(it))]
  ([size_text(package.size())] + ratings.filter_map(it => it)).join(", ")
}

test "each package has its typical size and ratings" {
  expect Package.all.map(package => "{package.label}: {datasheet(package)}") == [
    "0402: 1 × 0.5 × 0.55 mm, 62.5 mW, 50 V",
    "0603: 1.6 × 0.8 × 0.9 mm, 100 mW, 50 V",
    "0805: 2 × 1.25 × 1.35 mm, 125 mW, 150 V",
    "1206: 3.2 × 1.6 × 1.8 mm, 250 mW, 200 V",
    "axial 1/8 W: 3.5 × 1.9 × 1.9 mm, 125 mW, 150 V",
    "axial 1/4 W: 6.5 × 2.5 × 2.5 mm, 250 mW, 250 V",
    "axial 1/2 W: 9 × 3.5 × 3.5 mm, 500 mW, 350 V",
    "axial 1 W: 11 × 4.5 × 4.5 mm, 1 W, 350 V",
    "ceramic disc: 5 × 3 × 7 mm",
    "film box: 7.2 × 3.5 × 7.5 mm",
    "small can: 4 × 4 × 7 mm",
    "medium can: 6.3 × 6.3 × 11 mm",
    "large can: 10 × 10 × 16 mm",
  ]
}

// These don't depend on the list above, so they also hold for a package that's added later.
test "each package's figures agree with its name and its shape" {
  for package in Package.all {
    Dimensions { length, width, height } = package.size()
    match package.body {
      // A chip is named for its length and width, to the nearest hundredth of an inch or so.
      :chip => {
        expect (length - 254 * (package.label[..2].to_int() else 0)).abs() <= 160
        expect (width - 254 * (package.label[2..].to_int() else 0)).abs() <= 160
      }
      :axial => {
        expect package.power == read_power(package.label.replace("axial", ""))
        expect width == height and height < length
      }
      :can => expect length == width and width < height
      :disc | :box => expect width < length and length <= height
    }
  }
}

test "chips come as both kinds, and every other package as one" {
  expect Package.all.filter(it => it.suits(:resistor)) == Package.all[..8]
  expect Package.all.filter(it => it.suits(:capacitor)) == Package.all[..4] + Package.all[8..]
}
