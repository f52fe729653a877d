import math { pi }

// The share of Student's distribution that's between -t and t. This is its exact series, from
// Abramowitz and Stegun's 26.7.3 and 26.7.4, and has nothing in common with `student_t`.
fn share_within(t: F64, degrees: Int) -> F64 {
  angle = t.atan2(F64(degrees).sqrt())
  cosine = angle.cos()
  is_odd = degrees % 2 == 1
  var sum = 0.0, term = if is_odd { cosine } else { 1.0 }
  for power in (degrees % 2)..(degrees - 1) by 2 {
    sum += term
    term *= cosine * cosine * F64(power + 1) / F64(power + 2)
  }

  if is_odd { (angle + angle.sin() * sum) * 2.0 / pi } else { angle.sin() * sum }
}

test "t is right to one part in a million, for few seeds or many" {
  for degrees in List.filled_by(300, at => at + 1) + [1000, 9999, 99_999] {
    t = student_t(degrees)
    expect share_within(t * 0.999_999, degrees) < 0.95 < share_within(t * 1.000_001, degrees)
  }
}

fn margin_of(counts: [Size]) -> F64? {
  var sample = Sample {}
  for count in counts { sample.add(count) }
  sample.margin()
}

fn is_near(found: F64?, expected: F64) -> Bool {
  found is some(value) and (value - expected).abs() <= expected * 1e-6
}

expect margin_of([]) is none and margin_of([7]) is none
expect margin_of([7, 7, 7]) == 0.0
expect is_near(margin_of([264, 254, 280]), 32.57916)

const most_slots = 1_000_000_000 * 65_535

test "the margin is the textbook's, however large the counts" (spread: List<u8>) {
  if spread.size < 2 { return }
  size = F64(spread.size)
  mean = F64(spread.sum(count => Int(count))) / size
  var squares = 0.0
  for count in spread { squares += (F64(count) - mean).powi(2) }
  expected = student_t(spread.size - 1) * (squares / (size - 1.0)).sqrt() / size.sqrt()

  for base in [0, 1_000_000_000, most_slots - 255] {
    expect is_near(margin_of(spread.map(count => Size(base + count))), expected)
  }
}

test "a difference of one shows among the most seeds, with the largest counts" {
  var counts = List<Size>.filled(100_000, most_slots)
  counts[0] -= 1
  expect is_near(margin_of(counts), 1.959988e-5)
}
