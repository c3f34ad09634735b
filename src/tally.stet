// Exact counts of records, and the reject rate that follows from them.
import ./records { Outcome, Record }

// A range covers this many standard errors on each side, which makes it a 95% range.
const z_score = 1.959963984540054

pub data Tally { rejects: Size = 0, passes: Size = 0, no_result: Size = 0 }

pub spec fn counts(tally: Tally, records: [Frozen<Record>]) -> Bool {
  tally.rejects == records.count(record => record.outcome is :reject)
    and tally.passes == records.count(record => record.outcome is :pass)
    and tally.no_result == records.count(record => record.outcome is :no_result)
}

pub fn Tally.of(records: [Frozen<Record>]) -> Tally {
  claim counts(result, records)
  claim result.rejects + result.passes + result.no_result == records.size

  Tally {
    rejects: records.count(record => record.outcome is :reject),
    passes: records.count(record => record.outcome is :pass),
    no_result: records.count(record => record.outcome is :no_result),
  }
}

pub fn Tally.add(edit self, outcome: Outcome) {
  match outcome {
    :reject => @rejects += 1
    :pass => @passes += 1
    :no_result => @no_result += 1
  }
}

// `part` has to count some of the same records.
pub fn Tally.without(self, part: Tally) -> Tally {
  Tally {
    rejects: @rejects - part.rejects,
    passes: @passes - part.passes,
    no_result: @no_result - part.no_result,
  }
}

// The number of records that have a result. Rates and the minimum size go by this.
pub fn Tally.inspected(self) -> Int { @rejects + @passes }

pub spec fn is_worse(first: Tally, second: Tally) -> Bool {
  first.rejects * second.passes > second.rejects * first.passes
}

// Compares the reject rates exactly. A tally with no results is neither worse nor better than any.
pub fn Tally.is_worse_than(self, other: Tally) -> Bool {
  i128(@rejects) * other.passes > i128(other.rejects) * @passes
}

pub data Estimate { low: F64, rate: F64, high: F64 }

// Wilson's range, which stays honest for small counts and for rates near 0 or 1.
pub fn Tally.estimate(self) -> Estimate? {
  if @inspected() == 0 { return none }

  size = F64(@inspected())
  rate = F64(@rejects) / size
  weight = z_score * z_score / size
  center = (rate + weight / 2.0) / (1.0 + weight)
  margin = (weight * (rate * (1.0 - rate) + weight / 4.0)).sqrt() / (1.0 + weight)

  // The formula gives exactly 0 and 1 at the ends, but rounding doesn't.
  Estimate {
    low: if @rejects == 0 { 0.0 } else { center - margin },
    rate,
    high: if @passes == 0 { 1.0 } else { center + margin },
  }
}

pub const figure_titles: List<Text> = ["Rejects", "Rate", "95% range"]

// The counts, the rate and the range, as cells of a table. This is the only way to get a rate as
// text, so that none is shown by itself. The counts come first, so a narrow screen can't show a
// rate and cut them off.
pub fn Tally.figures(self) -> List<Text> {
  claim result.size == 3 and result[0] == "{@rejects}/{@rejects + @passes}"
  claim if @rejects + @passes > 0 {
    result[1].ends_with("%") and result[2].ends_with("%")
  } else {
    result[1] == "-" and result[2] == "-"
  }

  counts = "{@rejects}/{@inspected()}"
  estimate = @estimate() else return [counts, "-", "-"]

  // The range is rounded outward.
  low = (estimate.low * 1000.0).floor() / 10.0
  high = (estimate.high * 1000.0).ceil() / 10.0
  [counts, @rate_text(), "{low.to_fixed(1)}-{high.to_fixed(1)}%"]
}

// Only no rejects is 0.0%, and only no passes is 100.0%.
fn Tally.rate_text(self) -> Text {
  tenths = (2000 * @rejects + @inspected()) / (2 * @inspected())
  if tenths == 0 and @rejects > 0 { return "<0.1%" }
  if tenths == 1000 and @passes > 0 { return ">99.9%" }
  "{tenths / 10}.{tenths % 10}%"
}
