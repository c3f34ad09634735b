fn figures(rejects: Size, inspected: Size) -> Text {
  Tally { rejects, passes: inspected - rejects }.figures().join(" ")
}

// These are the examples in Newcombe's "Two-sided confidence intervals for the single proportion".
test "the range is Wilson's, rounded outward" {
  expect figures(81, 263) == "81/263 30.8% 25.5-36.7%"  // 0.2553 to 0.3662
  expect figures(15, 148) == "15/148 10.1% 6.2-16.1%"   // 0.0624 to 0.1605
  expect figures(0, 20) == "0/20 0.0% 0.0-16.2%"        // 0 to 0.1611
  expect figures(1, 29) == "1/29 3.4% 0.6-17.2%"        // 0.0061 to 0.1718
}

test "rounding never hides a reject or a pass" {
  expect figures(1, 5000) == "1/5000 <0.1% 0.0-0.2%"
  expect figures(4999, 5000) == "4999/5000 >99.9% 99.8-100.0%"
  expect figures(5, 5) == "5/5 100.0% 56.5-100.0%"
}

test "records with no result have no rate" {
  expect Tally { no_result: 3 }.figures() == ["0/0", "-", "-"]
  expect Tally { rejects: 1, passes: 1, no_result: 8 }.figures()[..2] == ["1/2", "50.0%"]
}

test "the range holds the rate, and is never a single point" (rejects: u32, passes: u32) {
  estimate = Tally { rejects, passes }.estimate() else return
  expect 0.0 <= estimate.low <= estimate.rate <= estimate.high <= 1.0
  expect estimate.low < estimate.high
}

test "rates are compared exactly" {
  third = Tally { rejects: 1, passes: 2 }
  expect Tally { rejects: 1_000_001, passes: 2_000_001 }.is_worse_than(third)
  expect not Tally { rejects: 2, passes: 4 }.is_worse_than(third)
  expect not Tally {}.is_worse_than(third) and not third.is_worse_than(Tally {})
}

// Wilson's range is the true rates from which these counts are within 1.96 standard errors.
fn standard_errors_above(counts: Tally, percent: F64) -> F64 {
  (rate, size) = (percent / 100.0, F64(counts.rejects + counts.passes))
  (F64(counts.rejects) - size * rate) / (size * rate * (1.0 - rate)).sqrt()
}

fn percent_in(text: Str) -> F64 {
  text.trim_suffix("%").to_float() else panic("not a percentage")
}

test "the rate and the range that are written down are those of the counts" (
  rejects: u16,
  passes: u16,
) {
  counted = Tally { rejects, passes }
  [_, rate, range] = counted.figures() else panic("there are three figures")
  if counted == Tally {} { return }

  exact = 100.0 * F64(rejects) / F64(Int(rejects) + passes)
  match rate {
    "<0.1%" => expect 0.0 < exact < 0.1
    ">99.9%" => expect 99.9 < exact < 100.0
    else => expect (percent_in(rate) - exact).abs() <= 0.05 + 1e-9
  }

  // Each end is outside the exact range, by less than its last digit.
  [low, high] = range.split('-').map(end => percent_in(end)) else panic("a range has two ends")
  expect low == 0.0 or standard_errors_above(counted, low) > 1.9599
  expect standard_errors_above(counted, min(low + 0.1, 99.9999)) < 1.96
  expect high == 100.0 or standard_errors_above(counted, high) < -1.9599
  expect standard_errors_above(counted, max(high - 0.1, 0.0001)) > -1.96
}
