// Writes rates as percentages, and reads a ceiling that's typed as one. The two have to agree, so
// that a design's rate of busy slots, typed as it's shown, keeps that design.
import ../designs { Ceiling }

// A run that had any collision never shows as 0%.
pub fn nearest(rate: F64) -> Text {
  if 0.0 < rate < 0.0001 { "<0.01%" } else { "{(rate * 100.0).to_fixed(2)}%" }
}

expect nearest(0.0) == "0.00%" and nearest(0.000001) == "<0.01%" and nearest(0.25) == "25.00%"

// This is the lowest ceiling, to two decimals, that keeps a design with this rate. It compares as
// the ceiling does, since `ceil` would raise an exact rate whose product comes out a little high.
pub fn rounded_up(rate: F64) -> Text {
  closest = (rate * 10_000.0).round()
  hundredths = if rate <= closest / 10_000.0 { closest } else { closest + 1.0 }
  "{(hundredths / 100.0).to_fixed(2)}%"
}

// This moves the decimal point before the number is rounded. Dividing by 100 would round it twice,
// and could leave out a design that's exactly at the ceiling.
pub fn read_ceiling(typed: Str) -> Ceiling? {
  number = typed.trim().trim_suffix("%").trim().lower_ascii()
  (digits, exponent) = number.cut('e')
  power = try (try (exponent else "0").to_int()).checked_sub(2)
  Ceiling.of(try "{digits}e{power}".to_float())
}
