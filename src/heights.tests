test "meters are read as whole millimeters" {
  expect parse_meters("12") == 12_000
  expect parse_meters("+1.5") == 1500
  expect parse_meters("-0.05") == -50
  expect parse_meters(".25") == 250
  expect parse_meters("3.") == 3000
  expect parse_meters("-0") == 0
}

test "the noise in an exported float rounds away" {
  expect parse_meters("1.2300000000000002000000001") == 1230
  expect parse_meters("-1.2299999999999998") == -1230
}

test "a half millimeter rounds upward on both sides of sea level" {
  expect parse_meters("0.00049") == 0
  expect parse_meters("0.0005") == 1
  expect parse_meters("-0.000500") == 0
  expect parse_meters("-0.0005001") == -1
}

test "what isn't a plain number is refused" {
  text = each("", ".", "-", "--1", "-+1", "1,5", "1.2.3", "1e3", "NaN", "1 m", "1.é", "1.0001x")
  expect parse_meters(text) is none
}

test "a height is at most a million meters from its reference" {
  expect parse_meters("-1000000") == -1_000_000_000
  expect parse_meters(each("1000000.0005", "-1000000.001", "9223372036854775.8079")) is none
}

test "a height reads back as it was written" (height: Height) {
  expect parse_meters(in_meters(height).trim_suffix(" m")) == height
}

expect in_meters(-50) == "-0.050 m"

test "each hundredth of a millimeter rounds the same way, wherever sea level is" {
  millimeters = each(-1001, -1000, -2, -1, 0, 1, 2, 999)
  for extra in 0..100 {
    hundredths = 100 * millimeters + extra
    sign = if hundredths < 0 { "-" } else { "" }
    text = "{sign}{hundredths.abs() / 100_000}.{(hundredths.abs() % 100_000).zero_pad(5)}"
    expect parse_meters(text) == if extra < 50 { millimeters } else { millimeters + 1 }
  }
}
