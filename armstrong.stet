// Builds a small table that obeys exactly the declared rules between fields and breaks every other,
// so that a designer can spot a forgotten rule by seeing two rows that look wrong together.

pub module

import ./core/problem
import ./core/rule { are_distinct, is_armstrong, is_known }
import ./core/table { is_drawn_from }

pub type Rule = rule.Rule
pub type Problem = problem.Problem
pub type Shortage = problem.Shortage

// A column, and the values that may appear in it. A sample that's repeated counts once.
pub data Field { name: Text, samples: List<Text> }

pub type Design {
  // The fields' names and samples, in the order of the table's columns.
  pub readonly names: List<Text>,
  pub readonly samples: List<List<Text>>,
  pub readonly rules: List<Rule>,
  // The Armstrong table for those rules.
  pub readonly rows: List<List<Text>>,
}
  // A rule holds in the table exactly when it follows from those declared.
  claim is_armstrong(@names, @rules, @rows)
  claim every row in @rows { is_drawn_from(@samples, row) }
  claim are_distinct(@names) and @samples.size == @names.size
  claim every values in @samples { are_distinct(values) }
  claim every declared in @rules { is_known(@names, declared) }

pub fn Design.new(fields: [Field], rules: [Rule]) -> Design fails Problem {
  claim if succeeds {
    result.rules == rules and result.names == fields.map(field => field.name)
  }

  claim if succeeds {
    every at, field in fields {
      every value: Text { result.samples[at].has(value) == field.samples.has(value) }
    }
  }

  names = fields.map(field => field.name)
  for at, name in names {
    if names[..at].has(name) { fail :duplicate_field(name) }
  }

  samples = fields.map(field => distinct(field.samples))
  Design { names, samples, rules, rows: table.build(names, samples, rules) }
}

fn distinct(values: [Text]) -> List<Text> {
  claim are_distinct(result)
  claim every value: Text { result.has(value) == values.has(value) }

  Set.of(values).keys()
}
