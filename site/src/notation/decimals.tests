test "points and commas both mark a fraction" {
  expect read(each("4.7", "4,7", "04.70", "4.70000000000000000000000"), 3) == 4700
  expect read(each(".047", "0,047"), 3) == 47
  expect read("47.", 0) == 47
  expect read("0.000", 0) == 0
}

test "commas before three digits group thousands" {
  expect read("4,700", 0) == 4700
  expect read("1,000,000.5", 1) == 10_000_005
}

test "what isn't an exact number is refused" {
  expect read(each("", ".", "-1", "+1", "1.2.3", "1,2,3", "1,000.5,5", "1 0", "x"), 3) is none
  expect read("0.0001", 3) is none
  expect read("99999999999999999999", 0) is none
  expect read("1", 40) is none
}

test "a number reads back as it was written" (count: u32, places: u8) {
  expect read(write(count, places % 16), places % 16) == Int(count)
}

expect write(4700, 3) == "4.7"
expect write(47, 3) == "0.047"
expect write(100, 0) == "100"
expect split_number("4.7 kΩ") == ("4.7", "kΩ")
