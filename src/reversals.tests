import random
import ./slices
import ./samples { Part, Value, paradox, repeated }

// The reversals of the first factor within the second, as (value, rival, extent).
fn found_in(lines: [Text]) -> List<(Text, Text, Extent)> {
  dataset = samples.dataset("press,finish", lines)
  (press, finish) = (Division { factor: 0 }, Division { factor: 1 })
  presses = groups.split(dataset.records, press)
  var found = List<(Text, Text, Extent)>()
  for row, listed in find(
    presses,
    dataset.records,
    press,
    [Divider.of(dataset.records, finish)],
    30,
  ) {
    for reversal in listed {
      found.push((presses[row].value, rival_name(presses, reversal.rival), reversal.extent))
    }
  }

  found
}

fn rival_name(all: [Group], rival: Rival) -> Text {
  if rival is :group(row) { all[row].value } else { "rest" }
}

test "both sides of a reversal get it" {
  expect found_in(paradox()) == [("old", "new", :everywhere), ("new", "old", :everywhere)]
}

test "a comparison that holds in one large subgroup doesn't reverse" {
  expect found_in(paradox() + [repeated("old,matte", 0, 30), repeated("new,matte", 9, 21)]) == []
}

test "neither stray records nor a tie hides a reversal" {
  strays =
    each("old,,pass\nnew,,fail\n", repeated("old,matte", 0, 30) + repeated("new,matte", 0, 30))
  expect found_in(paradox() + [strays]).has(("new", "old", :where_large))
}

test "a comparison that holds in several small subgroups doesn't reverse" {
  lines = paradox() + ["old,matte,pass\nnew,matte,fail\n"]
  expect found_in(lines + ["old,gloss,pass\nnew,gloss,fail\n"]) == []

  // The missing value isn't one of them.
  expect found_in(lines + ["old,,pass\nnew,,fail\n"])
    == [("old", "new", :where_large_known), ("new", "old", :where_large_known)]
}

test "the records with no value can't hide a reversal, nor leave one value to make it" {
  blanks = [repeated("old,", 6, 29), repeated("new,", 8, 27)]
  expect found_in(paradox() + blanks)
    == [("old", "new", :where_known), ("new", "old", :where_known)]
  expect found_in(blanks + ["old,satin,fail\nnew,satin,pass\n"]) == []
}

test "a subgroup with results for only one side is passed over" {
  one_sided = repeated("new,matte", 20, 20) + "old,matte,\n"
  expect found_in(paradox() + [one_sided]).has(("new", "old", :everywhere))
  expect found_in([repeated("old,satin", 5, 95), repeated("new,chrome", 50, 50)]) == []
}

test "small groups are warned about too" {
  lines = [
    repeated("A,x", 0, 1),
    repeated("A,y", 3, 1),
    repeated("B,x", 1, 3),
    repeated("B,y", 1, 0),
  ]
  expect found_in(lines) == [("A", "B", :everywhere_thin), ("B", "A", :everywhere_thin)]
}

test "a value can reverse against the rest, though against no one of them" {
  lines = [
    repeated("A,x", 10, 90),
    repeated("A,y", 40, 60),
    repeated("B,x", 150, 850),
    repeated("B,y", 0, 1),
    repeated("C,x", 0, 1),
    repeated("C,y", 20, 20),
  ]
  expect found_in(lines).filter(found => found.0 == "A").has(("A", "rest", :everywhere))
}

// Which way a comparison points, or none if a side has no results.
fn direction(first: [Part], second: [Part]) -> Int? {
  (a, b) = (samples.count(first), samples.count(second))
  (a_size, b_size) = (a.rejects + a.passes, b.rejects + b.passes)
  if a_size == 0 or b_size == 0 { none } else { (a.rejects * b_size - b.rejects * a_size).sign() }
}

const model_min_size = 3

fn is_large_by_model(parts: [Part]) -> Bool {
  parts.sum(part => part.rejects + part.passes) >= model_min_size
}

// The spec's words, and those in NOTES.md about strays, ties and blanks, worked out slowly.
fn extent_by_model(first: [Part], second: [Part], within: Size) -> Extent? {
  overall = try direction(first, second)

  // For each subgroup, -1 if the comparison reverses there and 1 if it holds, and if it's large.
  subgroups = Value.all.map(value => {
    own = first.filter(part => part.value(within) == value.text)
    theirs = second.filter(part => part.value(within) == value.text)
    is_large = is_large_by_model(own) and is_large_by_model(theirs)
    direction(own, theirs).map(sign => (overall * sign, is_large))
  })

  inside = subgroups.filter_map(subgroup => subgroup)

  if not inside.is_empty() and inside.all(subgroup => subgroup.0 == -1) {
    return if inside.has((-1, true)) { :everywhere } else { :everywhere_thin }
  }

  if nearly_all_reverse(inside) { return :where_large }

  known = [Value.a, :b, :c].filter_map(value => subgroups[Int(value)])
  if known.size >= 2 and known.all(subgroup => subgroup.0 == -1) {
    return if known.has((-1, true)) { :where_known } else { :where_known_thin }
  }

  if nearly_all_reverse(known) { :where_large_known } else { none }
}

fn nearly_all_reverse(subgroups: [(Int, Bool)]) -> Bool {
  subgroups.count(subgroup => subgroup == (-1, true)) >= 2
    and not subgroups.has((1, true))
    and subgroups.count(subgroup => subgroup.0 == 1) <= 1
}

// Returns the extent of each reversal that there was.
fn check_against_model(parts: [Part]) -> List<Extent> {
  var extents = List<Extent>()
  for breakdown in slices.analyze(samples.of_parts(parts), [], model_min_size).ranking {
    for row, group in breakdown.groups {
      var rivals = List.filled_by(breakdown.groups.size, other => Rival.group(other))
      if rivals.size > 2 { rivals.push(:rest) }
      own = parts.filter(part => part.value(breakdown.factor) == group.value)
      for rival in rivals {
        theirs = parts.filter(part => match rival {
          :group(other) => part.value(breakdown.factor) == breakdown.groups[other].value
          :rest => part.value(breakdown.factor) != group.value
        })

        for factor in 0..3 {
          within = Division { factor }
          listed = breakdown.reversals[row].filter(
            found => found.rival == rival and found.within == within
          )
          if extent_by_model(own, theirs, factor) is some(extent) {
            looks_worse = direction(own, theirs) == 1
            expect listed == [Reversal { rival, within, looks_worse, extent }]
            extents.push(extent)
          } else {
            expect listed.is_empty()
          }
        }
      }
    }
  }

  extents
}

test "exactly the reversals of a slow model are found" (parts: List<Part>) {
  _ = check_against_model(parts)
}

// Generated inputs seldom reverse, so this makes sure that the model has some to disagree about.
test "the model agrees on hundreds of reversals" {
  var rng = random.new(1), extents = List<Extent>()
  for _ in 0..400 {
    extents += check_against_model(samples.tangled_parts(edit rng))
  }

  expect extents.count(extent => extent is :everywhere | :everywhere_thin) > 200

  // It takes more parts for two values to meet in all three subgroups.
  for _ in 0..1500 {
    extents += check_against_model(
      samples.tangled_parts(edit rng) + samples.tangled_parts(edit rng)
    )
  }

  // And it takes a third real value for a tie or a stray beside two that reverse.
  for _ in 0..300 {
    extents += check_against_model(samples.crossed_parts(edit rng))
  }

  expect Extent.all.all(extent => extents.has(extent))
}

test "no mix of blanks, ties and one small stray hides a reversal in two large real subgroups" {
  var rng = random.new(21), warned_count = 0
  for _ in 0..200 {
    var lines = samples.two_finishes()
    for press in ["new", "old"] {
      lines.push(repeated("{press},", rng.below(9), rng.below(40)))
    }

    for tie in 0..rng.below(3) {
      (rejects, passes) = (rng.below(3), rng.below(40))
      for press in ["new", "old"] { lines.push(repeated("{press},tie {tie}", rejects, passes)) }
    }

    lines.push(repeated("new,matte", rng.below(3), rng.below(28)))
    lines.push(repeated("old,matte", rng.below(3), rng.below(40)))

    [new_total, old_total] = ["new", "old"].map(press => {
      all = samples.dataset("press,finish", lines).records
      Tally.of(all.filter(record => record.values[0] == press))
    }) else panic("there are two")

    is_warned = found_in(lines).any(found => found.0 == "new")
    expect is_warned == new_total.is_worse_than(old_total)
    warned_count += Int(is_warned)
  }

  expect warned_count > 150
}
