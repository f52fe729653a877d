import ../rates { Rates }

fn shown_for(collisions: Int, busy: Int) -> Text {
  rate = Rates(successes: busy - collisions, collisions: collisions, idle: 0).busy_collision_rate
  rounded_up(rate else panic("some slots are busy"))
}

test "each exact rate stays as it is, and one collision more shows as the next" {
  // The last gives a trillion busy slots, which takes hundreds of the longest runs.
  scale = each(1, 3, 811, 100_000_000)
  busy = 10_000 * scale
  for hundredths in 0..=10_000 {
    exact = "{hundredths / 100}.{(hundredths % 100).zero_pad(2)}%"
    expect shown_for(hundredths * scale, busy) == exact
    if hundredths > 0 {
      expect shown_for((hundredths - 1) * scale + 1, busy) == exact
    }
  }
}

expect shown_for(225, 811) == "27.75%" and shown_for(1, 39_999) == "0.01%"

test "a percentage is the same number as the rate of a design that's exactly at it" {
  for hundredths in 0..=10_000 {
    typed = "{hundredths / 100}.{(hundredths % 100).zero_pad(2)}"
    expect read_ceiling(typed) == Ceiling.of(F64(hundredths) / 10_000.0)
  }
}

expect ["30", " 30 ", "30%", "30 %", "+30.", "3e1", "3E+1"].all(typed => read_ceiling(typed) == 0.3)

expect ["100.01", "-1", "NaN", "x", "%", "e1", "3e", "1,5", "3 0", "1e-9223372036854775808"].all(
  typed => read_ceiling(typed) is none
)
