// Measures how sharply a factor's groups divide passes from rejects.
//
// The measure is the G statistic, which is the information gain that decision trees use, less what
// chance alone would reach one time in twenty. Without that allowance, a factor with many values
// would win just by having many.
import random
import ./groups { is_large }
import ./tally { Tally }

// One normal draw in twenty is above this.
const chance_z_score = 1.6448536269514722

// The chi-squared formula is trusted if every group expects this many rejects, and as many passes.
const min_expected = 10

// Otherwise the results are shuffled this many times, always from the same seed, so that the same
// counts always give the same figure.
const shuffle_count = 399
const shuffle_seed = 0

// With only as many shuffles as that, chance gets past some cuts' allowance one time in fourteen.
const cut_shuffle_count = 999

// A shuffle's gain may equal the real one, and rounding mustn't put the real one ahead.
const rounding_margin = 1e-9

// A NaN would have no place in the ranking.
pub type Gain = F64 where not it.is_nan()

pub type Separation =
  | measured(gain: Gain)  // It's above 0 if the groups differ by more than chance would explain.
  | all_alike             // The large groups have only passes, or only rejects.
  | too_few_groups        // Fewer than two groups are large.

// A factor without two large groups is never sharper than any, and any other is sharper than it.
pub spec fn is_sharper(first: Separation, second: Separation) -> Bool {
  match first {
    :measured(gain) => if second is :measured(other) { gain > other } else { true }
    :all_alike => second is :too_few_groups
    :too_few_groups => false
  }
}

// How many results a cut leaves on each side.
pub data Sides { below: Int, above: Int }

// If the groups are the rows of a cut, `tried` has the cuts that it was the best of, lowest first.
pub fn measure(tallies: [Tally], min_size: Int, tried: [Sides] = []) -> Separation {
  spec large = tallies.filter(tally => tally.rejects + tally.passes >= min_size)

  // The answer is worked out from the large groups, the cuts that were tried and nothing else.
  claim identical(result, measure_all(large, tried))
  claim (result is :too_few_groups) == (large.size < 2)

  measure_all(tallies.filter(tally => is_large(tally, min_size)), tried)
}

fn measure_all(tallies: [Tally], tried: [Sides]) -> Separation {
  if tallies.size < 2 { return :too_few_groups }

  total = Tally {
    rejects: tallies.sum(tally => tally.rejects),
    passes: tallies.sum(tally => tally.passes),
  }

  if total.rejects == 0 or total.passes == 0 { return :all_alike }

  gain = deviance(total) - tallies.sum(tally => deviance(tally))
  allowance = if tried.size > 1 {
    chance_gain_of_best(tried, total)
  } else {
    chance_gain(tallies, total)
  }

  :measured(gain - allowance)
}

// How mixed the results are, as -2 times their log likelihood. It's 0 if they're all the same.
pub fn deviance(tally: Tally) -> F64 { deviance_of(tally.rejects, tally.inspected()) }

fn deviance_of(count: Int, size: Int) -> F64 {
  surprise(count, size) + surprise(size - count, size)
}

fn surprise(count: Int, size: Int) -> F64 {
  if count == 0 { 0.0 } else { 2.0 * F64(count) * (F64(size) / F64(count)).ln() }
}

// The gain that groups of these sizes exceed one time in twenty when the factor makes no
// difference.
fn chance_gain(tallies: [Tally], total: Tally) -> F64 {
  rarer = min(total.rejects, total.passes)
  if tallies.all(tally => tally.inspected() * rarer >= min_expected * total.inspected()) {
    chance_gain_by_formula(tallies, total)
  } else {
    chance_gain_by_shuffling(tallies, total)
  }
}

fn chance_gain_by_formula(tallies: [Tally], total: Tally) -> F64 {
  // Every group expects ten rejects and ten passes. Elsewhere the formula can hide a real cause.
  proved require every tally in tallies {
    (tally.rejects + tally.passes) * total.rejects >= 10 * (total.rejects + total.passes)
      and (tally.rejects + tally.passes) * total.passes >= 10 * (total.rejects + total.passes)
  }

  // Wilson and Hilferty's approximation to a percentile of the chi-squared distribution.
  degrees = F64(tallies.size - 1)
  variance = 2.0 / (9.0 * degrees)
  percentile = degrees * (1.0 - variance + chance_z_score * variance.sqrt()).powi(3)

  // Williams's correction, since G runs a little high in each group.
  size = F64(total.inspected())
  by_group = size * tallies.sum(tally => 1.0 / F64(tally.inspected())) - 1.0
  by_result = size / F64(total.rejects) + size / F64(total.passes) - 1.0
  percentile * (1.0 + by_group * by_result / (6.0 * size * degrees))
}

fn chance_gain_by_shuffling(tallies: [Tally], total: Tally) -> F64 {
  // The groups come worst first, and the allowance mustn't depend on which is the worst.
  sizes = tallies.map(tally => tally.inspected()).sorted()
  shuffled_gain(sizes, total, shuffle_count, dealt => {
    var gain = deviance(total)
    for group, count in dealt {
      if count > 0 { gain -= deviance_of(count, sizes[group]) }
    }

    gain
  })
}

// Each shuffle gets its own best cut, just as the real results did.
fn chance_gain_of_best(tried: [Sides], total: Tally) -> F64 {
  // The results are dealt to the stretches between the cuts, and last to the missing value. That
  // has none if its group is small, since `total` leaves it out.
  known_size = tried[0].below + tried[0].above
  missing_size = total.inspected() - known_size
  var sizes: List<Int> = [tried[0].below]
  for at in 1..tried.size { sizes.push(tried[at].below - tried[at - 1].below) }
  sizes += [tried[tried.size - 1].above, missing_size]

  // There may be 100,000 cuts in each shuffle, so n ln n is looked up.
  terms = List.filled_by(known_size + 1, n => if n == 0 { 0.0 } else { F64(n) * F64(n).ln() })
  shuffled_gain(sizes, total, cut_shuffle_count, dealt => {
    in_missing = dealt[dealt.size - 1]
    in_known = dealt.sum() - in_missing
    var in_below = 0, least = F64.infinity(), best = (tried[0], 0)
    for at, cut in tried {
      in_below += dealt[at]
      left = half_deviance(terms, in_below, cut.below)
        + half_deviance(terms, in_known - in_below, cut.above)
      if left < least { (least, best) = (left, (cut, in_below)) }
    }

    // Those terms round more coarsely than `rounding_margin` allows, so the gain doesn't use them.
    (cut, count) = best
    deviance(total)
      - deviance_of(count, cut.below)
      - deviance_of(in_known - count, cut.above)
      - deviance_of(in_missing, missing_size)
  })
}

fn half_deviance(terms: [F64], count: Int, size: Int) -> F64 {
  terms[size] - terms[count] - terms[size - count]
}

// Deals the results at random to groups of these sizes, many times over, and returns the gain that
// one deal in twenty exceeds.
fn shuffled_gain(sizes: [Int], total: Tally, deal_count: Int, gain_by: fn([Int]) -> F64) -> F64 {
  var group_of_record = List<Size>()
  for group, size in sizes { group_of_record.grow_by(size, group) }

  // Rejects and passes count alike in the gain, so it's enough to deal out the rarer kind.
  rarer = min(total.rejects, total.passes)
  var rng = random.new(shuffle_seed), gains = List<F64>()
  for _ in 0..deal_count {
    var dealt = List.filled(sizes.size, 0)
    for drawn in 0..rarer {
      group_of_record.swap(drawn, rng.between(drawn, group_of_record.size - 1))
      dealt[group_of_record[drawn]] += 1
    }

    gains.push(gain_by(dealt))
  }

  // If the real results are just one more shuffle, they're above this one time in twenty.
  gains.sort_by(gain => -gain)
  gains[(deal_count + 1) / 20 - 1] + rounding_margin * deviance(total)
}

// Sorting by this puts the sharpest first.
pub fn Separation.rank_key(self) -> (Int, F64) {
  match self {
    :measured(gain) => (0, -gain)
    :all_alike => (1, 0.0)
    :too_few_groups => (2, 0.0)
  }
}

// The gain on a scale where 100 would tell every pass in the slice from every reject. The scale is
// the same for all of a slice's factors, so it has no effect on their order.
pub fn Separation.describe(self, slice: Tally) -> Text {
  match self {
    :measured(gain) if gain > 0.0 => {
      score = 100.0 * gain / deviance(slice)
      if score < 0.05 { "separation <0.1" } else { "separation {score.to_fixed(1)}" }
    }
    :measured(_) => "could be chance"
    :all_alike => "no difference"
    :too_few_groups => "not ranked"
  }
}
