test "a percentage is the same number as the rate of a design that's exactly at it" {
  for hundredths in 0..=10_000 {
    typed = "{hundredths / 100}.{(hundredths % 100).zero_pad(2)}"
    expect read_percentage(typed) == Ceiling.of(F64(hundredths) / 10_000.0)
  }
}

expect ["30", " 30 ", "30%", "30 %", "+30.", "3e1", "3E+1"].all(
  typed => read_percentage(typed) == 0.3
)

expect ["100.01", "-1", "NaN", "x", "%", "e1", "3e", "1,5", "3 0", "1e-9223372036854775808"].all(
  typed => read_percentage(typed) is none
)
