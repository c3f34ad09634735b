test "a number is a sign, digits, and a point with more digits" {
  expect kind_of(each("0", "-2", "+17", "007", "9.50", "-0.001")) == :number
  expect kind_of(each("", "-", "+-1", "-+1", ".5", "5.", "1.2.3", "1e3", "1,5", "1 000", "٣"))
    is none
}

test "a date is a real one, with or without a time" {
  expect kind_of(each("2026-10-19", "2024-02-29", "2026-10-19 14:05", "2026-10-19T23:59:59"))
    == :date
  for day in ["2026-02-29", "2026-02-30", "2026-13-01", "2026-3-1", "03/01/2026", "-026-10-19"] {
    expect kind_of(day) is none
  }

  for clock in [
    "T", " 14", " 4:05", " 24:00", " 14:60", " 14:05:60", " 14:05:30.5", "T14:05Z", "t14:05",
    "  14:05",
  ] {
    expect kind_of("2026-10-19{clock}") is none
  }
}

// Each item has the spellings of one value, between bars.
fn expect_rising(values: [Str]) {
  for i, firsts in values {
    for j, seconds in values {
      for first in firsts.split('|') {
        for second in seconds.split('|') { expect_order(first, second, i - j) }
      }
    }
  }
}

fn expect_order(first: Str, second: Str, difference: Int) {
  expect Point.of(first).is_below(Point.of(second)) == (difference < 0)
  expect (Point.of(first) == Point.of(second)) == (difference == 0)
}

test "numbers are compared exactly, however they're spelled" {
  expect_rising([
    "-10", "-9.5|-09.50", "-2", "-0.01", "0|-0|+0.00|-0.0", "0.05", "0.1",
    "0.10000000000000000000001", "9|9.0", "9.5|9.50|+9.5", "10|010", "100",
    "99999999999999999999998", "99999999999999999999999",
  ])
}

test "a bare date is midnight" {
  expect_rising([
    "0000-12-31",
    "0999-01-01",
    "2026-10-10|2026-10-10 00:00|2026-10-10T00:00:00",
    "2026-10-10T00:00:10",
    "2026-10-10 00:10",
    "2026-10-10T01:00",
    "2026-10-10 10:00|2026-10-10T10:00:00",
    "2026-10-11",
  ])
}

test "any two numbers compare as their values do" (first: i16, second: i16) {
  (one, other) = ((F64(first) / 100.0).to_fixed(2), (F64(second) / 100.0).to_fixed(3))
  expect_order(one, other, Int(first) - second)
}

test "any two times compare as their moments do" (first: u16, second: u16) {
  unit = each(1, 600, 86_400)
  [one, other] = [first, second].map(
    count => Text(time.format(Moment.from_seconds(count * unit)).trim_suffix(".000Z"))
  ) else panic("there are two")
  expect kind_of(one) == :date
  expect_order(one, other, Int(first) - second)
}
