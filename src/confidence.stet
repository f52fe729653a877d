// How far the mean of a sample may be from the true mean.

// A sample of counts. Its sums are exact, so the order of the counts makes no difference, and a
// small spread among large counts isn't lost to rounding. 100,000 of the longest runs fit in them.
pub data Sample { size: Size = 0, sum: Int = 0, sum_of_squares: i128 = 0 }

pub fn Sample.add(edit self, count: Size) {
  @size += 1
  @sum += count
  @sum_of_squares += i128(count) * count
}

// Half the width of the mean's 95% confidence interval. That takes at least two counts.
pub fn Sample.margin(self) -> F64? {
  if @size < 2 { return none }
  spread = @sum_of_squares * @size - i128(@sum) * @sum
  variance = F64(spread) / (F64(@size) * F64(@size - 1))
  student_t(@size - 1) * (variance / F64(@size)).sqrt()
}

// Student's two-sided t at 95%, to one part in a million.
table student_t(degrees: Int) -> F64 {
  1    => 12.706205
  2    => 4.302653
  3    => 3.182446
  4    => 2.776445
  5    => 2.570582
  6    => 2.446912
  7    => 2.364624
  8    => 2.306004
  9    => 2.262157
  10   => 2.228139
  11   => 2.200985
  12   => 2.178813
  else => t_by_series(F64(degrees))
}

// Abramowitz and Stegun's formula 26.7.5, which is too rough for a few degrees of freedom.
fn t_by_series(degrees: F64) -> F64 {
  z = 1.959963984540054  // 95% of a normal distribution is within this many standard deviations.
  z2 = z * z
  first = (z2 + 1.0) / 4.0
  second = ((5.0 * z2 + 16.0) * z2 + 3.0) / 96.0
  third = (((3.0 * z2 + 19.0) * z2 + 17.0) * z2 - 15.0) / 384.0
  fourth = ((((79.0 * z2 + 776.0) * z2 + 1482.0) * z2 - 1920.0) * z2 - 945.0) / 92160.0
  z * (1.0 + (first + (second + (third + fourth / degrees) / degrees) / degrees) / degrees)
}
