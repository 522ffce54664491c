// What the attempts at a table ask of the samples. The claims about shortages are written in these
// terms, and nothing here runs outside the tests.
import ./dependency { Dependency, is_about, is_constant }
import ./gaps
import ./plan
import ./problem { Shortage }
import ./search
import ./sets { FieldSet, has }

// Returns how many values each field has in an attempt's table, or none if it's past the last.
// It isn't given the samples, so they can't change what an attempt needs.
pub fn of_attempt(attempt: Size, count: Size, dependencies: [Dependency]) -> List<Size>? {
  claim if result is some(needs) { needs.size == count }

  if dependencies.any(each => each.target >= count or each.given.any(field => field >= count)) {
    return none
  }

  wanted = gaps.find(count, dependencies)
  if attempt >= plan.attempt_count(count, wanted.size) { return none }
  search.build(count, dependencies, wanted, plan.for_attempt(attempt, count, wanted.size)).used
}

// Asks for the same in such a way that the claims needn't assume that every attempt returns.
pub spec fn needed(attempt: Size, count: Size, dependencies: [Dependency]) -> List<Size>? {
  if of_attempt(attempt, count, dependencies) returns some(needs) { return needs }
  none
}

pub spec fn gaps_counted(count: Size, dependencies: [Dependency]) -> Int? {
  if (every dependency in dependencies { is_about(dependency, count) })
      and gaps.find(count, dependencies) returns found {
    return found.size
  }

  none
}

// Only the number of each field's samples decides whether there's a table.
pub spec fn counted(samples: [List<Text>]) -> [Int] {
  claim result.size == samples.size
  claim every field, values in samples { result[field] == values.size }

  samples.map(values => values.size)
}

pub spec fn is_met(needs: [Size], counts: [Int]) -> Bool {
  needs.size == counts.size and every field, count in counts { needs[field] <= count }
}

// Whether each field has one sample, and another for each gap that lacks it. That's enough to give
// every gap a row of its own, so this measure owes nothing to the search.
pub spec fn are_ample(counts: [Int], all_gaps: [FieldSet]) -> Bool {
  every field, count in counts { count >= 1 + gaps.count_without(all_gaps, field) }
}

// Whether a field varies, and has samples enough to give each gap two rows of its own.
pub spec fn is_plentiful(
  field: Int,
  counts: [Int],
  gap_count: Int,
  dependencies: [Dependency],
) -> Bool {
  0 <= field < counts.size
    and counts[field] > 2 * gap_count
    and not is_constant(field, counts.size, dependencies)
}

// Whether each field that varies has two samples, and each dependency that could forbid anything
// about such a field is given a plentiful one. This measure owes nothing to the search either.
pub spec fn are_two_enough(counts: [Int], gap_count: Int, dependencies: [Dependency]) -> Bool {
  (every field, count in counts {
    count >= 2 or (count == 1 and is_constant(field, counts.size, dependencies))
  })
    and every dependency in dependencies {
      dependency.given.has(dependency.target)
        or is_constant(dependency.target, counts.size, dependencies)
        or any field in dependency.given { is_plentiful(field, counts, gap_count, dependencies) }
    }
}

// Whether this many samples are enough for some attempt's table, or for the last resort.
pub spec fn can_be_met(counts: [Int], dependencies: [Dependency]) -> Bool {
  fits_an_attempt(counts, dependencies)
    or (gaps_counted(counts.size, dependencies) is some(gap_count)
      and are_two_enough(counts, gap_count, dependencies))
}

pub spec fn fits_an_attempt(counts: [Int], dependencies: [Dependency]) -> Bool {
  any attempt: Size {
    needed(attempt, counts.size, dependencies) is some(needs) and is_met(needs, counts)
  }
}

// Whether `lacking` has just the fields that are short of `needs`, with what each has and needs.
pub spec fn is_shortfall(
  lacking: [Shortage],
  needs: [Size],
  names: [Text],
  samples: [List<Text>],
) -> Bool {
  needs.size == names.size
    and samples.size == names.size
    and lacking.size == range_list(0, names.size).count(at => samples[at].size < needs[at])
    and every at, name in names {
      if samples[at].size < needs[at] {
        any each in lacking {
          each.field == name and each.has == samples[at].size and each.needs == needs[at]
        }
      }
    }
}

pub spec fn values_lacking(needs: [Size], samples: [List<Text>]) -> Int {
  range_list(0, min(needs.size, samples.size)).sum(at => max(needs[at] - samples[at].size, 0))
}

// Whether `lacking` is the shortfall of one attempt, and no other lacks fewer values.
pub spec fn is_nearest(
  lacking: [Shortage],
  names: [Text],
  samples: [List<Text>],
  dependencies: [Dependency],
) -> Bool {
  any attempt: Size {
    needed(attempt, samples.size, dependencies) is some(needs)
      and is_shortfall(lacking, needs, names, samples)
      and every other: Size {
        if needed(other, samples.size, dependencies) is some(rival) {
          values_lacking(needs, samples) <= values_lacking(rival, samples)
        }
      }
  }
}

// How many samples each field has once it's been given what it needs.
pub spec fn raised(counts: [Int], needs: [Size]) -> [Int] {
  claim result.size == counts.size
  claim every field, count in counts {
    result[field] == if field < needs.size { max(count, needs[field]) } else { count }
  }

  range_list(0, counts.size)
    .map(field => if field < needs.size { max(counts[field], needs[field]) } else { counts[field] })
}

// Whether supplying `needs` gets a table, but wouldn't with one value fewer in a field that's
// short.
pub spec fn is_just_enough(needs: [Size], counts: [Int], dependencies: [Dependency]) -> Bool {
  needs.size == counts.size
    and can_be_met(raised(counts, needs), dependencies)
    and every field in 0..counts.size { cannot_be_lowered(needs, field, counts, dependencies) }
}

// Whether a field already has what it needs, or there would be no table with one value fewer.
pub spec fn cannot_be_lowered(
  needs: [Size],
  field: Int,
  counts: [Int],
  dependencies: [Dependency],
) -> Bool {
  0 <= field < min(needs.size, counts.size)
    and (needs[field] <= counts[field]
      or not can_be_met(raised(counts, needs).with_item_at(field, needs[field] - 1), dependencies))
}

// Whether some number of samples in the open fields would get a table, with no more in the closed.
pub spec fn can_open_fields_help(
  counts: [Int],
  is_closed: [Bool],
  dependencies: [Dependency],
) -> Bool {
  any more: List<Int> {
    spares_closed(more, counts, is_closed) and can_be_met(more, dependencies)
  }
}

pub spec fn spares_closed(more: [Int], counts: [Int], is_closed: [Bool]) -> Bool {
  more.size == counts.size and every field, count in counts {
    if has(is_closed, field) { more[field] <= count }
  }
}

pub spec fn flags(names: [Text], closed: [Text]) -> [Bool] { names.map(name => closed.has(name)) }

pub spec fn names_any(lacking: [Shortage], closed: [Text]) -> Bool {
  any each in lacking { closed.has(each.field) }
}

// Whether `lacking` is the shortage to report. That's the nearest attempt's, unless it names a
// closed field and the open ones could do instead.
pub spec fn is_due(
  lacking: [Shortage],
  names: [Text],
  samples: [List<Text>],
  closed: [Text],
  dependencies: [Dependency],
) -> Bool {
  any nearest: List<Shortage> {
    is_nearest(nearest, names, samples, dependencies)
      and if names_any(nearest, closed)
          and can_open_fields_help(counted(samples), flags(names, closed), dependencies) {
            not names_any(lacking, closed) and any needs: List<Size> {
              is_shortfall(lacking, needs, names, samples)
                and is_just_enough(needs, counted(samples), dependencies)
            }
          } else {
            lacking == nearest
          }
  }
}

// Whether each field that was short now has as many samples as it was said to need.
pub spec fn are_supplied(lacking: [Shortage], names: [Text], samples: [List<Text>]) -> Bool {
  every each in lacking {
    every at, values in samples {
      if names.get(at) == each.field { values.size >= each.needs }
    }
  }
}

pub proof fn supplying_meets(
  lacking: [Shortage],
  names: [Text],
  before: [List<Text>],
  after: [List<Text>],
  closed: [Text],
  dependencies: [Dependency],
) {
  require after.size == before.size, every at, values in before { values.size <= after[at].size }
  claim if is_due(lacking, names, before, closed, dependencies)
      and are_supplied(lacking, names, after) {
    can_be_met(counted(after), dependencies)
  }

  prove every needs: List<Size> {
    if is_shortfall(lacking, needs, names, before)
        and are_supplied(lacking, names, after)
        and is_just_enough(needs, counted(before), dependencies) {
      can_be_met(counted(after), dependencies)
    }
  } by {
    more_never_hurts(raised(counted(before), needs), counted(after), dependencies)
  }

  prove if is_nearest(lacking, names, before, dependencies)
      and are_supplied(lacking, names, after) {
    fits_an_attempt(counted(after), dependencies)
  }
}

pub proof fn more_never_hurts(fewer: [Int], more: [Int], dependencies: [Dependency]) {
  require more.size == fewer.size, every field, count in fewer { count <= more[field] }
  claim if can_be_met(fewer, dependencies) { can_be_met(more, dependencies) }
}
