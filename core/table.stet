// Builds an Armstrong table out of the designer's sample values.
import ./demand { are_ample, are_two_enough, can_be_met, counted, fits_an_attempt, is_due, is_met }
import ./dependency { Dependency, is_about }
import ./exactness { is_alike, is_exact }
import ./gaps
import ./naming { are_named }
import ./open_fields { Demands, fits }
import ./pattern { Pattern, shows }
import ./plan
import ./problem { Problem, Shortage }
import ./rule { Rule, are_distinct, is_armstrong }
import ./search
import ./sets { FieldSet, agreement }
import ./shortfall { are_real }
import ./sparing

pub spec fn is_drawn_from(samples: [List<Text>], row: [Text]) -> Bool {
  row.size == samples.size and every field, value in row { samples[field].has(value) }
}

pub spec fn shows_every_gap(rows: [List<Text>], count: Int, dependencies: [Dependency]) -> Bool {
  every set: FieldSet {
    if gaps.is_gap(set, count, dependencies) {
      any first in 0..rows.size {
        any second in first + 1..rows.size { agreement(rows[first], rows[second]) == set }
      }
    }
  }
}

// Whether each sample that's in a column comes below the sample before it.
pub spec fn are_used_in_order(samples: [List<Text>], rows: [List<Text>]) -> Bool {
  every at, row in rows {
    every field, values in samples {
      every next in 1..values.size {
        if row.get(field) == values[next] {
          any above in 0..at { rows[above].get(field) == values[next - 1] }
        }
      }
    }
  }
}

// Fills in the first attempt that the samples can afford, or else the last resort, which spares the
// scarce fields. Without either, it fails with a shortage.
pub fn build(
  names: [Text],
  samples: [List<Text>],
  closed: [Text],
  dependencies: [Dependency],
) -> List<List<Text>> fails Problem {
  proved require are_distinct(names) and samples.size == names.size
  proved require every values in samples { are_distinct(values) }
  proved require every dependency in dependencies { is_about(dependency, names.size) }
  claim succeeds or (fails :too_few_samples(lacking) and are_real(lacking, names, samples))
  claim succeeds == can_be_met(counted(samples), dependencies)
  claim if fails :too_few_samples(lacking) { is_due(lacking, names, samples, closed, dependencies) }
  claim if succeeds {
    every rules: List<Rule> {
      if are_named(names, dependencies, rules) { is_armstrong(names, rules, result) }
    }
  }

  claim if succeeds {
    are_used_in_order(samples, result) and every row in result { is_drawn_from(samples, row) }
  }

  claim if succeeds { shows_every_gap(result, names.size, dependencies) }

  spec all_gaps = gaps.find(names.size, dependencies)
  claim if are_ample(counted(samples), all_gaps) { succeeds and result.size <= 1 + all_gaps.size }
  claim if are_two_enough(counted(samples), all_gaps.size, dependencies) { succeeds }

  wanted = gaps.find(names.size, dependencies)
  counts = samples.map(values => values.size)
  prove counts == counted(samples) and demand.gaps_counted(names.size, dependencies) == wanted.size
  pattern = match take first_fitting(counts, dependencies, wanted) {
    :fitting(found) => found
    :too_costly(demands) => if sparing.is_possible(counts, wanted.size, dependencies) {
      sparing.build(counts, dependencies, wanted)
    } else {
      fail :too_few_samples(shortfall.to_report(demands, names, samples, closed))
    }
  }

  rows = filled(pattern, samples)
  prove every rules: List<Rule> {
    if are_named(names, dependencies, rules) { is_armstrong(names, rules, rows) }
  } by {
    is_exact(names, rules, pattern, all_gaps, rows)
  }

  proof gaps_are_shown(pattern, all_gaps, rows)
  rows
}

// A gap lacks a field, so it takes two different rows to show it, and either may come first.
proof fn gaps_are_shown(pattern: Pattern, wanted: [FieldSet], rows: [List<Text>]) {
  require is_alike(rows, pattern), every gap in wanted { shows(pattern.rows, gap) }
  require every set: FieldSet {
    wanted.has(set) == gaps.is_gap(set, pattern.used.size, pattern.dependencies)
  }

  claim shows_every_gap(rows, pattern.used.size, pattern.dependencies)
}

type Attempted = fitting(Pattern) | too_costly(Demands)

// Makes the attempts in turn, and returns the first that the samples can fill. If there's none, it
// returns what they all ask for.
fn first_fitting(counts: [Int], dependencies: [Dependency], wanted: [FieldSet]) -> Attempted {
  proved require every dependency in dependencies { is_about(dependency, counts.size) }
  proved require gaps.are_permitted(wanted, counts.size, dependencies)
  spec are_the_gaps = gaps.find(counts.size, dependencies) returns found and found == wanted
  claim match result {
    :fitting(pattern) => pattern.dependencies == dependencies
      and is_met(pattern.used, counts)
      and (every gap in wanted { shows(pattern.rows, gap) })
      and if are_the_gaps { fits_an_attempt(counts, dependencies) }
    :too_costly(demands) => demands.dependencies == dependencies
      and demands.are_for(counts.size)
      and demands.are_beyond(counts)
      and if are_the_gaps { demands.are_all(counts.size) }
  }

  claim if are_ample(counts, wanted) {
    result is :fitting(pattern) and pattern.rows.size <= 1 + wanted.size
  }

  var attempts = List<List<Size>>()
  for attempt in 0..plan.attempt_count(counts.size, wanted.size) {
    invariant attempts.size == attempt and (attempt == 0 or not are_ample(counts, wanted))
    invariant if are_the_gaps {
      every done, needs in attempts { demand.needed(done, counts.size, dependencies) == needs }
    }

    chosen = plan.for_attempt(attempt, counts.size, wanted.size)
    pattern = search.build(counts.size, dependencies, wanted, chosen)
    prove if are_the_gaps {
      demand.needed(attempt, counts.size, dependencies) == pattern.used
    }

    if fits(pattern.used, counts) { return :fitting(pattern) }
    attempts.push(pattern.used)
  }

  :too_costly(Demands { attempts, gap_count: wanted.size, dependencies })
}

// Replaces each number with that sample of its field.
fn filled(pattern: Pattern, samples: [List<Text>]) -> List<List<Text>> {
  proved require samples.size == pattern.used.size
  proved require every field, values in samples {
    are_distinct(values) and pattern.used[field] <= values.size
  }

  claim is_alike(result, pattern) and are_used_in_order(samples, result)
  claim every row in result { is_drawn_from(samples, row) }

  pattern.rows.map(row => List.filled_by(row.size, field => samples[field][row[field]]))
}
