// Builds a small table that obeys exactly the declared rules between fields and breaks every other,
// so that a designer can spot a forgotten rule by seeing two rows that look wrong together.

pub module

part reviewing, approving, narrowing, objecting, correcting, printing
part proofs/adoptions
part proofs/corrections
part proofs/objections
part proofs/questions
part proofs/review
part proofs/samples
part proofs/truth

must only panic explicitly

import unicode
import ./core/choices
import ./core/demand { are_ample, are_two_enough, can_be_met, counted, is_due }
import ./core/dependency { Dependency, all_permit, closure, escapes, permits }
import ./core/exactness
import ./core/gaps
import ./core/inquiry { Inquiry }
import ./core/naming { are_named }
import ./core/problem
import ./core/proposals
import ./core/quoting { need_quotes, quoted, with_controls_escaped }
import ./core/rule {
  agree_on, all_allow, allows, are_among, are_distinct, are_same_pairs, flipped, follows, holds,
  is_armstrong, is_known, is_unknown_in, is_whole,
}
import ./core/sets { FieldSet, agreed_fields, agreement, has, is_within, members, within }
import ./core/spelling { Correction }
import ./core/table { are_real, are_used_in_order, is_drawn_from, shows_every_gap }

pub type Rule = rule.Rule
pub type Pair = rule.Pair
pub type Problem = problem.Problem
pub type Shortage = problem.Shortage
pub type Limit = choices.Limit

// A column, and the values that may appear in it. A sample that's repeated counts once. A closed
// field has no more values, so a shortage only names it if the open fields can't help.
pub data Field { name: Text, samples: List<Text>, is_closed: Bool = false }

pub type Design {
  // The fields' names and samples, in the order of the table's columns.
  pub readonly names: List<Text>,
  pub readonly samples: List<List<Text>>,
  // The same samples, so that `add_samples` needn't look through them.
  sample_sets: List<Set<Text>>,
  // The names of the closed fields, in the same order.
  pub readonly closed: List<Text>,
  pub readonly rules: List<Rule>,
  dependencies: List<Dependency>,
  // The Armstrong table for those rules.
  pub readonly rows: List<List<Text>>,
  pub readonly approved: List<Pair> = [],
  // The same pairs, so that `approve` needn't look through them.
  approved_set: Set<Pair> = Set(),
  // Those that changed something. A count couldn't tell apart two copies of a design, each of which
  // has had a correction of its own.
  corrections: List<Correction> = [],
}
  // A rule holds in the table exactly when it follows from those declared.
  claim is_armstrong(@names, @rules, @rows)
  // No rule forbids a pair that was approved.
  claim every pair in @approved {
    is_whole(@names, pair) and all_allow(@names, @rules, pair.first, pair.second)
  }
  claim every pair: Pair { @approved_set.has(pair) == @approved.has(pair) }
  claim every row in @rows { is_drawn_from(@samples, row) }
  claim are_used_in_order(@samples, @rows)
  claim are_distinct(@names) and @samples.size == @names.size
  claim every values in @samples { are_distinct(values) }
  claim @sample_sets.size == @samples.size and every at, values in @samples {
    every value: Text { @sample_sets[at].has(value) == values.has(value) }
  }

  claim are_named(@names, @dependencies, @rules)
  claim shows_every_gap(@rows, @names.size, @dependencies)

// Declares the fields and the rules, and builds the first table.
pub fn Design.new(fields: [Field], rules: [Rule]) -> Design fails Problem {
  claim if succeeds {
    result.rules == rules
      and result.names == fields.map(field => field.name)
      and result.approved.is_empty()
  }

  spec marked = fields.filter(field => field.is_closed).map(field => field.name)
  claim if succeeds { result.closed == marked }

  claim if succeeds {
    every at, field in fields { result.samples[at] == without_repeats(field.samples) }
  }

  claim if succeeds {
    every at, field in fields {
      every value: Text { result.samples[at].has(value) == field.samples.has(value) }
    }
  }

  // Only a shortage can stop fields with distinct names, and rules that use those names.
  spec listed = fields.map(field => field.name)
  claim (are_distinct(listed) and every declared in rules { is_known(listed, declared) })
    == (succeeds or fails :too_few_samples(_))

  // There's a shortage only if no table that's tried fits. It's that of the nearest attempt,
  // or else just enough in the open fields.
  spec supplied = fields.map(field => without_repeats(field.samples))
  claim if succeeds or fails :too_few_samples(_) {
    numbered = naming.all_numbered(listed, rules)
    if can_be_met(counted(supplied), numbered) {
      succeeds
    } else {
      fails :too_few_samples(lacking)
        and are_real(lacking, listed, supplied)
        and is_due(lacking, listed, supplied, marked, numbered)
    }
  }

  // Ample samples always make a table, with at most one row more than it has gaps to show.
  claim if succeeds or fails :too_few_samples(_) {
    all_gaps = gaps.find(listed.size, naming.all_numbered(listed, rules))
    if are_ample(supplied, all_gaps) { succeeds and result.rows.size <= 1 + all_gaps.size }
  }

  // A field of yes or no is never asked for a third value, if plenty in other fields can spare it.
  claim if succeeds or fails :too_few_samples(_) {
    numbered = naming.all_numbered(listed, rules)
    if are_two_enough(counted(supplied), gaps.find(listed.size, numbered).size, numbered) {
      succeeds
    }
  }

  claim if not are_distinct(listed) {
    fails :duplicate_field(name)
      and any at, each in listed { each == name and listed[..at].has(name) }
  } else if any declared in rules { not is_known(listed, declared) } {
    fails :unknown_field(name) and any declared in rules { is_unknown_in(listed, declared, name) }
  }

  names = fields.map(field => field.name)
  for at, name in names {
    if names[..at].has(name) { fail :duplicate_field(name) }
  }

  samples = fields.map(field => distinct(field.samples))
  prove samples == supplied
  closed = fields.filter(field => field.is_closed).map(field => field.name)
  dependencies = naming.all_numbered(names, rules)
  rows = table.build(names, samples, closed, dependencies)
  sample_sets = samples.map(values => Set.of(values))
  Design { names, samples, sample_sets, closed, rules, dependencies, rows }
}

// Declares another rule, and rebuilds the table. If the samples are too few for that, and the rule
// already follows, the table stays as it is.
pub fn Design.adopt(edit self, added: Rule) fails Problem {
  claim if succeeds {
    @rules == old @rules + [added] and identical(self, Design {
      ..old self,
      rules: @rules,
      dependencies: @dependencies,
      rows: @rows,
    })
  } else {
    identical(self, old self)
  }

  // A rule that already follows is never refused.
  claim if is_known(@names, added) and follows(@names, added, old @rules) { succeeds }

  // Only a shortage can stop a rule that allows every approved pair.
  claim if not is_known(@names, added) {
    fails :unknown_field(name) and is_unknown_in(@names, added, name)
  } else if not @allows_approved(added) {
    fails :forbids_approved(pair)
      and @approved.has(pair)
      and not allows(@names, added, pair.first, pair.second)
  } else {
    numbered = old @dependencies + [naming.numbered(@names, added)]
    if can_be_met(counted(@samples), numbered) {
      succeeds
    } else if follows(@names, added, old @rules) {
      succeeds and @rows == old @rows
    } else {
      fails :too_few_samples(lacking)
        and are_real(lacking, @names, @samples)
        and is_due(lacking, @names, @samples, @closed, numbered)
    }
  }

  claim if is_known(@names, added) and @allows_approved(added) {
    all_gaps = gaps.find(@names.size, old @dependencies + [naming.numbered(@names, added)])
    if are_ample(@samples, all_gaps) { succeeds and @rows.size <= 1 + all_gaps.size }
  }

  claim if is_known(@names, added) and @allows_approved(added) {
    numbered = old @dependencies + [naming.numbered(@names, added)]
    if are_two_enough(counted(@samples), gaps.find(@names.size, numbered).size, numbered) {
      succeeds
    }
  }

  dependency = naming.numbered(@names, added)
  dependencies = @dependencies + [dependency]
  determined = closure(@dependencies, dependency.given, @names.size)
  proof closure_decides(self, dependency, added, determined)
  if @approved.first_where(pair => added.forbids(@names, pair.first, pair.second)) is some(pair) {
    fail :forbids_approved(pair)
  }

  @rows = table.build(@names, @samples, @closed, dependencies) catch e {
    // A merge can leave fewer samples than a new table needs, though the old one is still right.
    if not determined[dependency.target] { fail e }
    proof table_stays_exact(self, dependency, added)
    @rows
  }

  @dependencies = dependencies
  @rules.push(added)
}

// Gives a field more samples, for the next time that the table is rebuilt.
// A closed field takes them too, and stays closed.
pub fn Design.add_samples(edit self, name: Text, values: [Text]) fails Problem {
  claim succeeds == @names.has(name)
  claim if fails {
    fails :unknown_field(unknown) and unknown == name and identical(self, old self)
  }

  claim every at, each in @names {
    every value: Text {
      @samples[at].has(value)
        == ((old @samples)[at].has(value) or (each == name and values.has(value)))
    }
  }

  // The new values go after the old ones, in the order given.
  claim every at, each in @names {
    @samples[at]
      == if each == name {
        without_repeats((old @samples)[at] + values)
      } else {
        (old @samples)[at]
      }
  }

  claim @has_only_gained_samples(old self)

  at = naming.position(@names, name)
  edit own = @samples[at]
  edit known = @sample_sets[at]
  spec earlier = own
  proof keeps_distinct_values(own)
  proof keeps_the_start(own, values)
  for done, value in values {
    invariant own == without_repeats(earlier + values[..done])
    invariant every each: Text { known.has(each) == own.has(each) }

    if known.add(value) { own.push(value) }
  }
}

pub spec fn Design.has_only_gained_samples(self, before: Design) -> Bool {
  identical(self, Design { ..before, samples: @samples, sample_sets: @sample_sets })
    and every at, values in before.samples { values.size <= @samples[at].size }
}

// Keeps each value where it first appears.
pub spec fn without_repeats(values: [Text]) -> [Text] {
  claim are_distinct(result) and result.size <= values.size
  claim every value: Text { result.has(value) == values.has(value) }

  last = values.last() else return []
  earlier = without_repeats(values[..values.size - 1])
  if earlier.has(last) { earlier } else { earlier + [last] }
}

fn distinct(values: [Text]) -> List<Text> {
  claim result == without_repeats(values)
  claim are_distinct(result)
  claim every value: Text { result.has(value) == values.has(value) }

  var seen = Set<Text>()
  for at, value in values {
    invariant seen.keys() == without_repeats(values[..at])

    seen.add(value)
  }

  seen.keys()
}
