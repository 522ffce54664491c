// Builds an Armstrong table out of the designer's sample values.
import ./dependency { Dependency, is_about }
import ./exactness { is_alike, is_exact }
import ./gaps
import ./naming { are_named }
import ./pattern { Pattern }
import ./problem { Problem, Shortage }
import ./rule { Rule, are_distinct, is_armstrong }
import ./search

pub spec fn is_drawn_from(samples: [List<Text>], row: [Text]) -> Bool {
  row.size == samples.size and every field, value in row { samples[field].has(value) }
}

pub fn build(names: [Text], samples: [List<Text>], dependencies: [Dependency]) -> List<List<Text>>
    fails Problem {
  proved require are_distinct(names) and samples.size == names.size
  proved require every values in samples { are_distinct(values) }
  proved require every dependency in dependencies { is_about(dependency, names.size) }
  claim succeeds or fails :too_few_samples(_)
  claim if succeeds {
    every rules: List<Rule> {
      if are_named(names, dependencies, rules) { is_armstrong(names, rules, result) }
    }
  }

  claim if succeeds {
    every row in result { is_drawn_from(samples, row) }
  }

  wanted = gaps.find(names.size, dependencies)
  pattern = search.build(names.size, dependencies, wanted)
  lacking = shortages(names, samples, pattern.used)
  if not lacking.is_empty() { fail :too_few_samples(lacking) }

  rows = filled(pattern, samples)
  prove every rules: List<Rule> {
    if are_named(names, dependencies, rules) { is_armstrong(names, rules, rows) }
  } by {
    is_exact(names, rules, pattern, wanted, rows)
  }

  rows
}

fn shortages(names: [Text], samples: [List<Text>], used: [Size]) -> List<Shortage> {
  proved require samples.size == names.size and used.size == names.size
  claim result.is_empty() == every field in 0..used.size { used[field] <= samples[field].size }

  List
    .filled_by(names.size, at => Shortage {
      field: names[at],
      has: samples[at].size,
      needs: used[at],
    })
    .filter(shortage => shortage.has < shortage.needs)
}

// Replaces each number with that sample of its field.
fn filled(pattern: Pattern, samples: [List<Text>]) -> List<List<Text>> {
  proved require samples.size == pattern.used.size
  proved require every field, values in samples {
    are_distinct(values) and pattern.used[field] <= values.size
  }

  claim is_alike(result, pattern)
  claim every row in result { is_drawn_from(samples, row) }

  pattern.rows.map(row => List.filled_by(row.size, field => samples[field][row[field]]))
}
