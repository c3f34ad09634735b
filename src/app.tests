import random
import ./bookmarks { Condition }
import ./extents
import ./groups { Division }
import ./order { Bound }
import ./samples

// A condition on one of `samples.tangled_readings`' factors.
data Ask { factor: Size, number: Int, bound: Bound? }

// Each bookmark is some of a few conditions, so that they often share one.
fn any_asks(edit rng: random.Rng) -> List<List<Ask>> {
  var pool = List<Ask>()
  for _ in 0..3 {
    bounds: List<Bound?> = [none, :below, :below, :at_least, :at_least]
    (factor, number) = (2 * rng.below(2), [0, 2, 5, 9, 10][rng.below(5)])
    pool.push(Ask { factor, number, bound: bounds[rng.below(5)] })
  }

  var found = List<List<Ask>>()
  for _ in 0..8 {
    var asks = rng.sample(pool, rng.below(3))
    if rng.below(4) > 0 {
      asks.push(Ask { factor: 1, number: rng.below(2), bound: none })
    }

    rng.shuffle(edit asks)
    found.push(asks)
  }

  found
}

fn choices_for(asks: [Ask]) -> List<Choice> {
  asks.map(ask => Choice { factor: ask.factor, value: "{ask.number}", bound: ask.bound })
}

// The factors and cuts within which two bookmarks reverse, by the words of NOTES.md.
fn due_by_model(dataset: Dataset, own: [Ask], rival: [Ask], countable: [Ask]) -> List<Text> {
  common = slices.analyze(dataset, choices_for(own.filter(ask => rival.has(ask))), 3)
  var tried = List<Division>()
  for factor in 0..3 {
    asks = (own + rival).filter(ask => ask.factor == factor)
    if asks.any(ask => ask.bound is none) { continue }
    tried.push(Division { factor })
    if asks.any(ask => not own.has(ask) or not rival.has(ask)) { continue }
    for ask in countable {
      if ask.factor == factor and ask.bound is not none {
        tried.push_unique(Division { factor, cut: "{ask.number}" })
      }
    }

    for breakdown in common.ranking {
      if breakdown.factor == factor { tried.push_unique(breakdown.division()) }
    }
  }

  first = slices.members_of(dataset, choices_for(own))
  second = slices.members_of(dataset, choices_for(rival))
  tried.filter(within => extents.is_reversed_within(first, second, within, 3)).map(within => {
    name = dataset.factors[within.factor]
    if within.cut is some(cut) { Text("{name} range (cut at {cut})") } else { copy name }
  })
}

// What the sentence says that the comparison reverses within.
fn within_of(sentence: Str) -> Text {
  words = sentence.cut_text(" within ").1 else panic("not in {sentence}")
  name = words.trim_prefix("every ").trim_prefix("any ").trim_prefix("known ")
  name.cut_text(" they share").0.cut_text(" where both").0.replace(".0", "")
}

test "any two bookmarks, listed or printed, have one warning for each cut that they reverse in" {
  var rng = random.new(27), range_count = 0
  for _ in 0..60 {
    dataset = samples.tangled_readings(edit rng)
    var app = samples.app(dataset, 3)
    saved = any_asks(edit rng)
    for asks in saved {
      zeros = ["", ".0"][rng.below(2)]
      app.bookmarks.push(Bookmark {
        conditions: asks.map(ask => Condition {
          column: dataset.factors[ask.factor],
          value: "{ask.number}{if ask.factor == 1 { "" } else { zeros }}",
          bound: ask.bound,
        }),
      })
    }

    entries = app.entries()
    app.open_bookmarks()
    expect app.page is :bookmarks(listed, _) and listed == entries

    countable = List.filled_by(saved.size, at => at).filter(at => entries[at].choices is not none)
    for own in countable {
      for rival in countable {
        due = due_by_model(dataset, saved[own], saved[rival], countable.flat_map(at => saved[at]))
        given = entries[own].warnings.filter(warning => warning.rival == rival)
        expect given.map(warning => within_of(warning.sentence)).sorted() == due.sorted()
        range_count += due.count(name => name.contains(" range "))
      }
    }
  }

  expect range_count > 100
}
