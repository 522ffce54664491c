// Builds an Armstrong table out of the designer's sample values.
import ./demand {
  are_ample, are_two_enough, can_be_met, counted, fits_an_attempt, is_due, is_met, is_nearest,
  is_shortfall, values_lacking,
}
import ./dependency { Dependency, is_about }
import ./exactness { is_alike, is_exact }
import ./gaps
import ./naming { are_named }
import ./open_fields { Tables }
import ./pattern { Pattern, shows }
import ./plan
import ./problem { Problem, Shortage }
import ./rule { Rule, are_distinct, is_armstrong }
import ./search
import ./sets { FieldSet, agreement }
import ./sparing

pub spec fn is_drawn_from(samples: [List<Text>], row: [Text]) -> Bool {
  row.size == samples.size and every field, value in row { samples[field].has(value) }
}

pub spec fn shows_every_gap(rows: [List<Text>], count: Int, dependencies: [Dependency]) -> Bool {
  every set: FieldSet {
    if gaps.is_gap(set, count, dependencies) {
      any first in 0..rows.size {
        any second in first + 1..rows.size { agreement(rows[first], rows[second]) == set }
      }
    }
  }
}

// Whether each sample that's in a column comes below the sample before it.
pub spec fn are_used_in_order(samples: [List<Text>], rows: [List<Text>]) -> Bool {
  every at, row in rows {
    every field, values in samples {
      every next in 1..values.size {
        if row.get(field) == values[next] {
          any above in 0..at { rows[above].get(field) == values[next - 1] }
        }
      }
    }
  }
}

// Whether some fields are listed, each with the number of samples that it has and a greater need.
pub spec fn are_real(lacking: [Shortage], names: [Text], samples: [List<Text>]) -> Bool {
  lacking.size > 0 and every each in lacking {
    each.has < each.needs
      and any at, values in samples { names.get(at) == each.field and values.size == each.has }
  }
}

pub fn build(
  names: [Text],
  samples: [List<Text>],
  closed: [Text],
  dependencies: [Dependency],
) -> List<List<Text>> fails Problem {
  proved require are_distinct(names) and samples.size == names.size
  proved require every values in samples { are_distinct(values) }
  proved require every dependency in dependencies { is_about(dependency, names.size) }
  claim succeeds or (fails :too_few_samples(lacking) and are_real(lacking, names, samples))
  claim succeeds == can_be_met(counted(samples), dependencies)
  claim if fails :too_few_samples(lacking) { is_due(lacking, names, samples, closed, dependencies) }
  claim if succeeds {
    every rules: List<Rule> {
      if are_named(names, dependencies, rules) { is_armstrong(names, rules, result) }
    }
  }

  claim if succeeds {
    are_used_in_order(samples, result) and every row in result { is_drawn_from(samples, row) }
  }

  claim if succeeds { shows_every_gap(result, names.size, dependencies) }

  spec all_gaps = gaps.find(names.size, dependencies)
  claim if are_ample(samples, all_gaps) { succeeds and result.size <= 1 + all_gaps.size }
  claim if are_two_enough(counted(samples), all_gaps.size, dependencies) { succeeds }

  pattern = affordable_pattern(names, samples, closed, dependencies)
  rows = filled(pattern, samples)
  prove every rules: List<Rule> {
    if are_named(names, dependencies, rules) { is_armstrong(names, rules, rows) }
  } by {
    is_exact(names, rules, pattern, all_gaps, rows)
  }

  proof gaps_are_shown(pattern, all_gaps, rows)
  rows
}

// A gap lacks a field, so it takes two different rows to show it, and either may come first.
proof fn gaps_are_shown(pattern: Pattern, wanted: [FieldSet], rows: [List<Text>]) {
  require is_alike(rows, pattern), every gap in wanted { shows(pattern.rows, gap) }
  require every set: FieldSet {
    wanted.has(set) == gaps.is_gap(set, pattern.used.size, pattern.dependencies)
  }

  claim shows_every_gap(rows, pattern.used.size, pattern.dependencies)
}

// Returns the first attempt that the samples can fill, or else a pattern that spares the scarce
// fields. Without either, it fails with a shortage.
fn affordable_pattern(
  names: [Text],
  samples: [List<Text>],
  closed: [Text],
  dependencies: [Dependency],
) -> Pattern fails Problem {
  proved require samples.size == names.size
  proved require every dependency in dependencies { is_about(dependency, names.size) }
  claim succeeds or (fails :too_few_samples(lacking) and are_real(lacking, names, samples))
  claim succeeds == can_be_met(counted(samples), dependencies)
  claim if fails :too_few_samples(lacking) { is_due(lacking, names, samples, closed, dependencies) }

  spec all_gaps = gaps.find(names.size, dependencies)
  claim gaps.find(names.size, dependencies) returns _
  claim if succeeds {
    result.used.size == names.size
      and result.dependencies == dependencies
      and (every gap in all_gaps { shows(result.rows, gap) })
      and is_met(result.used, counted(samples))
  }

  claim if are_ample(samples, all_gaps) { succeeds and result.rows.size <= 1 + all_gaps.size }
  claim if are_two_enough(counted(samples), all_gaps.size, dependencies) { succeeds }

  wanted = gaps.find(names.size, dependencies)
  var misses = List<List<Shortage>>(), attempts = List<List<Size>>()
  for attempt in 0..plan.attempt_count(names.size, wanted.size) {
    invariant misses.size == attempt and (attempt == 0 or not are_ample(samples, wanted))
    invariant every done, lacking in misses { is_miss(lacking, done, names, samples, dependencies) }
    invariant every lacking in misses { are_real(lacking, names, samples) }
    invariant attempts.size == attempt and every done, needs in attempts {
      demand.needed(done, names.size, dependencies) == needs and needs.size == names.size
    }

    chosen = plan.for_attempt(attempt, names.size, wanted.size)
    pattern = search.build(names.size, dependencies, wanted, chosen)
    prove demand.needed(attempt, names.size, dependencies) == pattern.used
    lacking = shortages(names, samples, pattern.used)
    if lacking.is_empty() { return pattern }
    misses.push(lacking)
    attempts.push(pattern.used)
  }

  prove demand.gaps_counted(names.size, dependencies) == wanted.size
  counts = samples.map(values => values.size)
  if sparing.is_possible(counts, wanted.size, dependencies) {
    return sparing.build(counts, dependencies, wanted)
  }

  nearest = misses.find_min_by(
    lacking => (lacking.sum(each => i128(each.needs - each.has)), lacking.size)
  ) else panic("there's always a first attempt")
  prove every attempt: Size {
    if attempt >= misses.size { demand.needed(attempt, names.size, dependencies) is none }
  }

  prove every lacking in misses { total(misses[nearest]) <= total(lacking) }
  proof least_miss_is_nearest(misses, nearest, names, samples, dependencies)
  tables = Tables { attempts, gap_count: wanted.size, dependencies }
  prove tables.are_all(names.size) and not can_be_met(counted(samples), dependencies)
  fail :too_few_samples(reported(misses[nearest], tables, names, samples, closed))
}

// Returns the nearest shortage, unless it names a closed field and the open ones could do instead.
fn reported(
  nearest: [Shortage],
  tables: Tables,
  names: [Text],
  samples: [List<Text>],
  closed: [Text],
) -> List<Shortage> {
  proved require samples.size == names.size and tables.are_for(names.size)
  proved require are_real(nearest, names, samples)
  spec is_short =
    tables.are_all(names.size) and not can_be_met(counted(samples), tables.dependencies)
  claim if is_short { are_real(result, names, samples) }
  claim if is_short and is_nearest(nearest, names, samples, tables.dependencies) {
    is_due(result, names, samples, closed, tables.dependencies)
  }

  if not nearest.any(each => closed.has(each.field)) { return nearest }
  counts = samples.map(values => values.size)
  is_closed = names.map(name => closed.has(name))
  prove counts == counted(samples) and is_closed == demand.flags(names, closed)
  needs = tables.least_needs(counts, is_closed) else return nearest
  lacking = shortages(names, samples, needs)
  prove if is_short { demand.raised(counts, needs) != counts }
  lacking
}

spec fn total(lacking: [Shortage]) -> Int { lacking.sum(each => each.needs - each.has) }

// Whether an attempt needs more than the samples, and `lacking` is its shortfall.
spec fn is_miss(
  lacking: [Shortage],
  attempt: Size,
  names: [Text],
  samples: [List<Text>],
  dependencies: [Dependency],
) -> Bool {
  demand.needed(attempt, samples.size, dependencies) is some(needs)
    and not is_met(needs, counted(samples))
    and is_shortfall(lacking, needs, names, samples)
    and total(lacking) == values_lacking(needs, samples)
}

proof fn least_miss_is_nearest(
  misses: [List<Shortage>],
  least: Size,
  names: [Text],
  samples: [List<Text>],
  dependencies: [Dependency],
) {
  require least < misses.size, every lacking in misses { total(misses[least]) <= total(lacking) }
  require every attempt: Size {
    if attempt < misses.size {
      is_miss(misses[attempt], attempt, names, samples, dependencies)
    } else {
      demand.needed(attempt, samples.size, dependencies) is none
    }
  }

  claim not fits_an_attempt(counted(samples), dependencies)
  claim is_nearest(misses[least], names, samples, dependencies)
}

fn shortages(names: [Text], samples: [List<Text>], used: [Size]) -> List<Shortage> {
  proved require samples.size == names.size and used.size == names.size
  claim is_shortfall(result, used, names, samples)
  claim total(result) == values_lacking(used, samples)
  claim result.is_empty() or are_real(result, names, samples)
  claim every each in result {
    any at, name in names { each.field == name and samples[at].size < used[at] }
  }

  claim result.is_empty() == every field in 0..used.size { used[field] <= samples[field].size }

  List
    .filled_by(names.size, at => Shortage {
      field: names[at],
      has: samples[at].size,
      needs: used[at],
    })
    .filter(shortage => shortage.has < shortage.needs)
}

// Replaces each number with that sample of its field.
fn filled(pattern: Pattern, samples: [List<Text>]) -> List<List<Text>> {
  proved require samples.size == pattern.used.size
  proved require every field, values in samples {
    are_distinct(values) and pattern.used[field] <= values.size
  }

  claim is_alike(result, pattern) and are_used_in_order(samples, result)
  claim every row in result { is_drawn_from(samples, row) }

  pattern.rows.map(row => List.filled_by(row.size, field => samples[field][row[field]]))
}
