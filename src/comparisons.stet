// Bookmarked slices are listed and printed together, so each invites a comparison with every other.
// The steps that led to them don't cover that, since they depend on the order of the choices.
import ./bookmarks { Bookmark }
import ./groups { Division }
import ./paradox { needs_warning }
import ./records { Record, Records }
import ./reversals { Reversal, Side, describes, holds_between }
import ./rows
import ./slices
import ./trail { Trail }
import ./warnings

// A slice's records, counted by the single values of each of the dataset's factors.
type Counted { way: Trail, records: Records, sides: List<Side> }
  claim identical(@records[..], records_of(@way))
  claim @sides.size == @way.dataset.factors.size
    and every factor, side in @sides { describes(side, @records, Division { factor }) }

spec fn records_of(way: Trail) -> [Frozen<Record>] {
  slices.slice_of(way.dataset.value, way.current.choices)
}

fn Counted.of(way: Trail) -> Counted {
  claim identical(result.way, way)

  members = slices.members_of(way.dataset.value, way.current.choices)
  sides = List.filled_by(way.dataset.factors.size, factor => Side.of(members, Division { factor }))
  Counted { way, records: members, sides }
}

fn is_free(way: Trail, factor: Int) -> Bool {
  factor < way.dataset.factors.size and way.current.choices.all(choice => not choice.fixes(factor))
}

fn name_of(way: Trail) -> Text {
  rows.bookmark_name(Bookmark.of(way.dataset.value, way.current.choices))
}

fn sentence(own: Trail, rival: Trail, reversal: Reversal) -> Text {
  warnings.sentence(own.dataset.value, name_of(own), name_of(rival), reversal)
}

pub data Warning { reversal: Reversal, sentence: Text }

// The records bear out the warning's reversal, and its sentence is the one for these two slices.
spec fn is_about(warning: Warning, own: Trail, rival: Trail) -> Bool {
  holds_between(warning.reversal, records_of(own), records_of(rival), own.min_size)
    and sentence(own, rival, warning.reversal) returns _
    and sentence(own, rival, warning.reversal) == warning.sentence
}

// There's a warning for each factor that neither slice fixes, if they reverse within it.
pub spec fn has_all(listed: [Warning], own: Trail, rival: Trail) -> Bool {
  every within in 0..own.dataset.factors.size {
    if (every choice in own.current.choices { choice.factor != within or choice.bound is not none })
        and (every choice in rival.current.choices {
          choice.factor != within or choice.bound is not none
        })
        and within < rival.dataset.factors.size
        and needs_warning(
          records_of(own),
          records_of(rival),
          Division { factor: within },
          own.min_size,
        ) {
      any warning in listed {
        warning.reversal.within == Division { factor: within } and is_about(warning, own, rival)
      }
    }
  }
}

// The list of bookmarks draws only the first warning, so it's on few records only if they all are.
pub spec fn has_firm_first(listed: [Warning]) -> Bool {
  if listed.first() is some(first) and first.reversal.extent.is_thin() {
    every warning in listed { warning.reversal.extent.is_thin() }
  }
}

// `position` is the rival's place among the bookmarks.
fn Counted.against(self, rival: Counted, position: Size) -> List<Warning> {
  claim has_all(result, @way, rival.way)

  var found = List<Warning>()
  for within, side in @sides {
    if not is_free(@way, within) or not is_free(rival.way, within) { continue }
    reversal = reversals.between(
      side,
      @records,
      rival.sides[within],
      rival.records,
      :group(position),
      Division { factor: within },
      @way.min_size,
    ) else continue
    found.push(Warning { reversal, sentence: sentence(@way, rival.way, reversal) })
  }

  found
}

// Those that rest on few records come last.
fn Counted.against_each(self, rivals: [Counted?]) -> List<Warning> {
  claim has_firm_first(result)
  claim every other in rivals {
    if other is some(rival) { has_all(result, @way, rival.way) }
  }

  var found = List<Warning>()
  for position, other in rivals {
    invariant every earlier in rivals[..position] {
      if earlier is some(rival) { has_all(found, @way, rival.way) }
    }

    if other is some(rival) { found += @against(rival, position) }
  }

  found.sorted_by(warning => Int(warning.reversal.extent))
}

// Returns each slice's warnings about the others. One that isn't in the records is passed over.
pub fn find(ways: [Trail?]) -> List<List<Warning>> {
  claim every listed in result { has_firm_first(listed) }
  claim result.size == ways.size and every at, way in ways {
    every other in ways {
      if way is some(own) and other is some(rival) { has_all(result[at], own, rival) }
    }
  }

  counted = ways.map(way => way.map(found => Counted.of(found)))
  counted.map(slice => if slice is some(own) { own.against_each(counted) } else { [] })
}
