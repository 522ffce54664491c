// Builds a small table that obeys exactly the declared rules between fields and breaks every other,
// so that a designer can spot a forgotten rule by seeing two rows that look wrong together.

pub module

part reviewing, narrowing, correcting, printing
part proofs/adoptions
part proofs/corrections
part proofs/objections
part proofs/questions
part proofs/review
part proofs/samples
part proofs/truth

must only panic explicitly

import unicode
import ./core/choices
import ./core/demand { are_ample, are_two_enough, can_be_met, counted, is_due }
import ./core/dependency { Dependency, all_permit, closure, escapes, permits }
import ./core/exactness
import ./core/gaps
import ./core/inquiry { Inquiry }
import ./core/naming { are_named }
import ./core/problem
import ./core/proposals
import ./core/quoting { need_quotes, quoted, with_controls_escaped }
import ./core/rule {
  agree_on, all_allow, allows, are_among, are_distinct, are_same_pairs, flipped, follows, holds,
  is_armstrong, is_known, is_unknown_in, is_whole,
}
import ./core/sets { FieldSet, agreed_fields, agreement, has, is_within, members, within }
import ./core/spelling { Correction }
import ./core/table { are_real, are_used_in_order, is_drawn_from, shows_every_gap }

pub type Rule = rule.Rule
pub type Pair = rule.Pair
pub type Problem = problem.Problem
pub type Shortage = problem.Shortage
pub type Limit = choices.Limit

// A column, and the values that may appear in it. A sample that's repeated counts once. A closed
// field has no more values, so a shortage only names it if the open fields can't help.
pub data Field { name: Text, samples: List<Text>, is_closed: Bool = false }

// A rule that would forbid a rejected pair. A cautious one forbids the least: it's true if any rule
// that determines the same field is to blame. The others are bolder, and may need fewer rounds.
pub data Proposal { rule: Rule, is_cautious: Bool }

pub type Design {
  // The fields' names and samples, in the order of the table's columns.
  pub readonly names: List<Text>,
  pub readonly samples: List<List<Text>>,
  // The same samples, so that `add_samples` needn't look through them.
  sample_sets: List<Set<Text>>,
  // The names of the closed fields, in the same order.
  pub readonly closed: List<Text>,
  pub readonly rules: List<Rule>,
  dependencies: List<Dependency>,
  // The Armstrong table for those rules.
  pub readonly rows: List<List<Text>>,
  pub readonly approved: List<Pair> = [],
  // The same pairs, so that `approve` needn't look through them.
  approved_set: Set<Pair> = Set(),
  // Those that changed something. A count couldn't tell apart two copies of a design, each of which
  // has had a correction of its own.
  corrections: List<Correction> = [],
}
  // A rule holds in the table exactly when it follows from those declared.
  claim is_armstrong(@names, @rules, @rows)
  // No rule forbids a pair that was approved.
  claim every pair in @approved {
    is_whole(@names, pair) and all_allow(@names, @rules, pair.first, pair.second)
  }
  claim every pair: Pair { @approved_set.has(pair) == @approved.has(pair) }
  claim every row in @rows { is_drawn_from(@samples, row) }
  claim are_used_in_order(@samples, @rows)
  claim are_distinct(@names) and @samples.size == @names.size
  claim every values in @samples { are_distinct(values) }
  claim @sample_sets.size == @samples.size and every at, values in @samples {
    every value: Text { @sample_sets[at].has(value) == values.has(value) }
  }

  claim are_named(@names, @dependencies, @rules)
  claim shows_every_gap(@rows, @names.size, @dependencies)

// Declares the fields and the rules, and builds the first table.
pub fn Design.new(fields: [Field], rules: [Rule]) -> Design fails Problem {
  claim if succeeds {
    result.rules == rules
      and result.names == fields.map(field => field.name)
      and result.approved.is_empty()
  }

  spec marked = fields.filter(field => field.is_closed).map(field => field.name)
  claim if succeeds { result.closed == marked }

  claim if succeeds {
    every at, field in fields { result.samples[at] == without_repeats(field.samples) }
  }

  claim if succeeds {
    every at, field in fields {
      every value: Text { result.samples[at].has(value) == field.samples.has(value) }
    }
  }

  // Only a shortage can stop fields with distinct names, and rules that use those names.
  spec listed = fields.map(field => field.name)
  claim (are_distinct(listed) and every declared in rules { is_known(listed, declared) })
    == (succeeds or fails :too_few_samples(_))

  // There's a shortage only if no table that's tried fits. It's that of the nearest attempt,
  // or else just enough in the open fields.
  spec supplied = fields.map(field => without_repeats(field.samples))
  claim if succeeds or fails :too_few_samples(_) {
    numbered = naming.all_numbered(listed, rules)
    if can_be_met(counted(supplied), numbered) {
      succeeds
    } else {
      fails :too_few_samples(lacking)
        and are_real(lacking, listed, supplied)
        and is_due(lacking, listed, supplied, marked, numbered)
    }
  }

  // Ample samples always make a table, with at most one row more than it has gaps to show.
  claim if succeeds or fails :too_few_samples(_) {
    all_gaps = gaps.find(listed.size, naming.all_numbered(listed, rules))
    if are_ample(supplied, all_gaps) { succeeds and result.rows.size <= 1 + all_gaps.size }
  }

  // A field of yes or no is never asked for a third value, if plenty in other fields can spare it.
  claim if succeeds or fails :too_few_samples(_) {
    numbered = naming.all_numbered(listed, rules)
    if are_two_enough(counted(supplied), gaps.find(listed.size, numbered).size, numbered) {
      succeeds
    }
  }

  claim if not are_distinct(listed) {
    fails :duplicate_field(name)
      and any at, each in listed { each == name and listed[..at].has(name) }
  } else if any declared in rules { not is_known(listed, declared) } {
    fails :unknown_field(name) and any declared in rules { is_unknown_in(listed, declared, name) }
  }

  names = fields.map(field => field.name)
  for at, name in names {
    if names[..at].has(name) { fail :duplicate_field(name) }
  }

  samples = fields.map(field => distinct(field.samples))
  prove samples == supplied
  closed = fields.filter(field => field.is_closed).map(field => field.name)
  dependencies = naming.all_numbered(names, rules)
  rows = table.build(names, samples, closed, dependencies)
  sample_sets = samples.map(values => Set.of(values))
  Design { names, samples, sample_sets, closed, rules, dependencies, rows }
}

// Records that two rows could exist together, so that no later rule may forbid them. They may be
// from this table, an earlier one or real data.
pub fn Design.approve(edit self, pair: Pair) fails Problem {
  claim succeeds == (is_whole(@names, pair) and all_allow(@names, @rules, pair.first, pair.second))
  claim if not is_whole(@names, pair) {
    fails :wrong_width(width) and width == @names.size
  } else if not all_allow(@names, @rules, pair.first, pair.second) {
    fails :already_forbidden(broken) and @is_broken_by(broken, pair)
  }

  // The pair is recorded once, after the earlier ones, and nothing else is.
  claim if succeeds and not (old @approved).any(each => each.is_same_as(pair)) {
    @approved == old @approved + [pair]
  } else {
    identical(self, old self)
  }

  claim @differs_only_in_approvals(old self)

  @check_is_possible(pair)
  if @approved_set.has(pair) or @approved_set.has(flipped(pair)) { return }
  @approved.push(pair)
  @approved_set.add(pair)
}

// Takes back an approval, and returns false if the pair hadn't been approved.
pub fn Design.withdraw(edit self, pair: Pair) -> Bool {
  claim result == (old @approved).any(each => each.is_same_as(pair))
  claim @approved == (old @approved).filter(each => not each.is_same_as(pair))
  claim @differs_only_in_approvals(old self)

  was_approved = @approved.any(each => each.is_same_as(pair))
  @approved.retain(each => not each.is_same_as(pair))
  @approved_set.swap_remove(pair)
  @approved_set.swap_remove(flipped(pair))
  was_approved
}

// Proposes rules that would forbid a pair: every cautious one, and then up to `limit` bold ones,
// shortest first. Nothing changes until one of them is adopted.
pub fn Design.object_to(self, pair: Pair, limit: Limit = 100) -> List<Proposal> fails Problem {
  // Every proposal forbids the pair, and allows all that were approved.
  claim if succeeds {
    not result.is_empty() and every proposal in result { @is_remedy(proposal.rule, pair) }
  }

  // If any rule could do that, then a cautious one that determines the same field is proposed.
  claim if is_whole(@names, pair) and all_allow(@names, @rules, pair.first, pair.second) {
    every remedy: Rule {
      if @is_remedy(remedy, pair) {
        succeeds and any proposal in result {
          proposal.is_cautious and proposal.rule.determines == remedy.determines
        }
      }
    }
  }

  // A cautious one is true if its field is to blame. They come first, and no field has two.
  claim if succeeds {
    every at, proposal in result {
      if proposal.is_cautious {
        @is_cautious(proposal.rule, pair) and every earlier in result[..at] {
          earlier.is_cautious and earlier.rule.determines != proposal.rule.determines
        }
      }
    }
  }

  claim if succeeds { result.count(proposal => not proposal.is_cautious) <= limit }

  claim if not is_whole(@names, pair) {
    fails :wrong_width(width) and width == @names.size
  } else if not all_allow(@names, @rules, pair.first, pair.second) {
    fails :already_forbidden(broken) and @is_broken_by(broken, pair)
  } else {
    succeeds or (fails :cannot_forbid(shields) and @are_shields(shields, pair))
  }

  @check_is_possible(pair)
  rejected = agreed_fields(pair.first, pair.second)
  approved = @approved.map(each => agreed_fields(each.first, each.second))
  candidates = proposals.find(@dependencies, rejected, approved, limit)
  proof remedies_are_found(self, pair, approved, candidates)
  if candidates.is_empty() {
    shields = @approved.filter(each => stands_in_the_way(each, rejected))
    proof shields_suffice(self, pair, approved, shields)
    fail :cannot_forbid(shields)
  }

  rules = candidates.map(each => naming.named(@names, each.dependency))
  prove every at, each in rules { @is_remedy(each, pair) } by {
    fair_is_remedy(self, pair, approved, candidates[at].dependency, each)
  }

  prove every at, each in rules {
    if candidates[at].is_cautious { @is_cautious(each, pair) }
  } by {
    determining_all_is_cautious(self, pair, candidates[at].dependency, each)
  }

  List.filled_by(rules.size, at => Proposal {
    rule: rules[at],
    is_cautious: candidates[at].is_cautious,
  })
}

// Whether an approved pair agrees wherever the rejected one does, and so shields it from the rules
// for some field in which both differ.
fn stands_in_the_way(approved: Pair, rejected: [Bool]) -> Bool {
  proved require approved.first.size == approved.second.size

  approved.first != approved.second
    and is_within(rejected, agreed_fields(approved.first, approved.second))
}

// Declares another rule, and rebuilds the table. If the samples are too few for that, and the rule
// already follows, the table stays as it is.
pub fn Design.adopt(edit self, added: Rule) fails Problem {
  claim if succeeds {
    @rules == old @rules + [added] and identical(self, Design {
      ..old self,
      rules: @rules,
      dependencies: @dependencies,
      rows: @rows,
    })
  } else {
    identical(self, old self)
  }

  // A rule that already follows is never refused.
  claim if is_known(@names, added) and follows(@names, added, old @rules) { succeeds }

  // Only a shortage can stop a rule that allows every approved pair.
  claim if not is_known(@names, added) {
    fails :unknown_field(name) and is_unknown_in(@names, added, name)
  } else if not @allows_approved(added) {
    fails :forbids_approved(pair)
      and @approved.has(pair)
      and not allows(@names, added, pair.first, pair.second)
  } else {
    numbered = old @dependencies + [naming.numbered(@names, added)]
    if can_be_met(counted(@samples), numbered) {
      succeeds
    } else if follows(@names, added, old @rules) {
      succeeds and @rows == old @rows
    } else {
      fails :too_few_samples(lacking)
        and are_real(lacking, @names, @samples)
        and is_due(lacking, @names, @samples, @closed, numbered)
    }
  }

  claim if is_known(@names, added) and @allows_approved(added) {
    all_gaps = gaps.find(@names.size, old @dependencies + [naming.numbered(@names, added)])
    if are_ample(@samples, all_gaps) { succeeds and @rows.size <= 1 + all_gaps.size }
  }

  claim if is_known(@names, added) and @allows_approved(added) {
    numbered = old @dependencies + [naming.numbered(@names, added)]
    if are_two_enough(counted(@samples), gaps.find(@names.size, numbered).size, numbered) {
      succeeds
    }
  }

  dependency = naming.numbered(@names, added)
  dependencies = @dependencies + [dependency]
  determined = closure(@dependencies, dependency.given, @names.size)
  proof closure_decides(self, dependency, added, determined)
  if @approved.first_where(pair => added.forbids(@names, pair.first, pair.second)) is some(pair) {
    fail :forbids_approved(pair)
  }

  @rows = table.build(@names, @samples, @closed, dependencies) catch e {
    // A merge can leave fewer samples than a new table needs, though the old one is still right.
    if not determined[dependency.target] { fail e }
    proof table_stays_exact(self, dependency, added)
    @rows
  }

  @dependencies = dependencies
  @rules.push(added)
}

// Gives a field more samples, for the next time that the table is rebuilt.
// A closed field takes them too, and stays closed.
pub fn Design.add_samples(edit self, name: Text, values: [Text]) fails Problem {
  claim succeeds == @names.has(name)
  claim if fails {
    fails :unknown_field(unknown) and unknown == name and identical(self, old self)
  }

  claim every at, each in @names {
    every value: Text {
      @samples[at].has(value)
        == ((old @samples)[at].has(value) or (each == name and values.has(value)))
    }
  }

  // The new values go after the old ones, in the order given.
  claim every at, each in @names {
    @samples[at]
      == if each == name {
        without_repeats((old @samples)[at] + values)
      } else {
        (old @samples)[at]
      }
  }

  claim @has_only_gained_samples(old self)

  at = naming.position(@names, name)
  edit own = @samples[at]
  edit known = @sample_sets[at]
  spec earlier = own
  proof keeps_distinct_values(own)
  proof keeps_the_start(own, values)
  for done, value in values {
    invariant own == without_repeats(earlier + values[..done])
    invariant every each: Text { known.has(each) == own.has(each) }

    if known.add(value) { own.push(value) }
  }
}

fn Design.check_is_possible(self, pair: Pair) fails Problem {
  claim succeeds == (is_whole(@names, pair) and all_allow(@names, @rules, pair.first, pair.second))
  claim if not is_whole(@names, pair) {
    fails :wrong_width(width) and width == @names.size
  } else if not all_allow(@names, @rules, pair.first, pair.second) {
    fails :already_forbidden(broken) and @is_broken_by(broken, pair)
  }

  if pair.first.size != @names.size or pair.second.size != @names.size {
    fail :wrong_width(@names.size)
  }

  if @rules.first_where(each => each.forbids(@names, pair.first, pair.second)) is some(broken) {
    fail :already_forbidden(broken)
  }
}

pub spec fn Design.allows_approved(self, asked: Rule) -> Bool {
  every pair in @approved { allows(@names, asked, pair.first, pair.second) }
}

pub spec fn Design.is_remedy(self, asked: Rule, rejected: Pair) -> Bool {
  is_known(@names, asked)
    and not allows(@names, asked, rejected.first, rejected.second)
    and @allows_approved(asked)
}

pub spec fn Design.differs_only_in_approvals(self, before: Design) -> Bool {
  identical(self, Design { ..before, approved: @approved, approved_set: @approved_set })
}

pub spec fn Design.has_only_gained_samples(self, before: Design) -> Bool {
  identical(self, Design { ..before, samples: @samples, sample_sets: @sample_sets })
    and every at, values in before.samples { values.size <= @samples[at].size }
}

// Whether `proposed` is true whichever rule is missing, if that determines the same field and
// forbids the rejected pair.
pub spec fn Design.is_cautious(self, proposed: Rule, rejected: Pair) -> Bool {
  every missing: Rule {
    if missing.determines == proposed.determines
        and not allows(@names, missing, rejected.first, rejected.second) {
      follows(@names, proposed, @rules + [missing])
    }
  }
}

pub spec fn Design.is_broken_by(self, declared: Rule, pair: Pair) -> Bool {
  @rules.has(declared) and not allows(@names, declared, pair.first, pair.second)
}

// Whether `shields` are the approved pairs that stand in the way of an objection, so that any rule
// which forbade the rejected pair would forbid one of them.
pub spec fn Design.are_shields(self, shields: [Pair], rejected: Pair) -> Bool {
  (every pair: Pair {
    shields.has(pair) == (@approved.has(pair) and is_shield(pair, rejected))
  })
    and shields.is_empty() == (rejected.first == rejected.second)
    and every asked: Rule {
      if not allows(@names, asked, rejected.first, rejected.second) {
        any pair in shields { not allows(@names, asked, pair.first, pair.second) }
      }
    }
}

pub spec fn is_shield(pair: Pair, rejected: Pair) -> Bool {
  pair.first != pair.second
    and within(agreement(rejected.first, rejected.second), agreement(pair.first, pair.second))
}

// Keeps each value where it first appears.
pub spec fn without_repeats(values: [Text]) -> [Text] {
  claim are_distinct(result) and result.size <= values.size
  claim every value: Text { result.has(value) == values.has(value) }

  last = values.last() else return []
  earlier = without_repeats(values[..values.size - 1])
  if earlier.has(last) { earlier } else { earlier + [last] }
}

fn distinct(values: [Text]) -> List<Text> {
  claim result == without_repeats(values)
  claim are_distinct(result)
  claim every value: Text { result.has(value) == values.has(value) }

  var seen = Set<Text>()
  for at, value in values {
    invariant seen.keys() == without_repeats(values[..at])

    seen.add(value)
  }

  seen.keys()
}
