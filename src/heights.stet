// Heights are written in meters and compared in whole millimeters. No float is involved, so the
// same text always gives the same height.

// A million meters either way. That leaves room for a height that was typed in millimeters, which
// should be reported as a fault of the network and not refused.
pub const max_height = 1_000_000_000

// Millimeters above a survey's reference level.
pub type Height = Int where -max_height <= it <= max_height

// Reads meters, such as "-1.25". A half millimeter rounds upward on both sides of zero, so that
// rounding doesn't depend on where sea level is.
pub fn parse_meters(text: Str) -> Height? {
  is_negative = text.starts_with("-")
  unsigned = text.strip_prefix("-") else text.trim_prefix("+")
  (whole, after_point) = unsigned.cut('.')
  fraction = after_point else ""
  if whole.is_empty() and fraction.is_empty() { return none }
  if not fraction.bytes.all(byte => byte.is_digit()) { return none }

  places = fraction.pad_end(3, '0')
  truncated = try "{whole}{places[..3]}".parse_digits(10)
  if truncated > max_height { return none }

  // Without trailing zeros, these digits compare with "5" as their fraction does with a half.
  rest = places[3..].trim_end_chars("0")
  if is_negative {
    Height.of(if rest > "5" { -truncated - 1 } else { -truncated })
  } else {
    Height.of(if rest >= "5" { truncated + 1 } else { truncated })
  }
}

// Writes millimeters as meters with three places, such as "-0.050 m".
pub fn in_meters(millimeters: Int) -> Text {
  sign = if millimeters < 0 { "-" } else { "" }
  "{sign}{millimeters.abs() / 1000}.{(millimeters.abs() % 1000).zero_pad(3)} m"
}
