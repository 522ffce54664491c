// The proof that the unreviewed pairs are one for each gap that no approval has settled, and that
// those are the pairs which a designer has to see.
part of armstrong

spec fn is_settled(set: [Bool], approved: [Pair]) -> Bool {
  any pair in approved { agreement(pair.first, pair.second) == set }
}

spec fn Design.is_unsettled_gap(self, set: [Bool]) -> Bool {
  gaps.is_gap(set, @names.size, @dependencies) and not is_settled(set, @approved)
}

spec fn is_listed(set: [Bool], examples: [Example]) -> Bool {
  any example in examples { agreement(example.pair.first, example.pair.second) == set }
}

// Whether each unsettled gap has just one of `examples`, and nothing else has any.
spec fn Design.is_listing(self, examples: [Example]) -> Bool {
  (every example in examples {
    @is_in_table(example) and @is_unsettled_gap(agreement(example.pair.first, example.pair.second))
  })
    and examples.all_distinct(example => agreement(example.pair.first, example.pair.second))
    and every set: FieldSet {
      if @is_unsettled_gap(set) { is_listed(set, examples) }
    }
}

spec fn Design.lists_unsettled_gaps(self, all_gaps: [FieldSet], examples: [Example]) -> Bool {
  (every field in 0..@names.size { gaps.cover(all_gaps, @names.size, @dependencies, field) })
    and (every example in examples { @is_in_table(example) })
    and every gap in all_gaps { is_settled(gap, @approved) or is_listed(gap, examples) }
}

proof fn nothing_is_overlooked(design: Design, all_gaps: [FieldSet], examples: [Example]) {
  require design.lists_unsettled_gaps(all_gaps, examples)
  claim every missing: Rule {
    if design.could_be_missing(missing) { design.is_broken_in(missing, examples) }
  }

  prove every missing: Rule {
    every pair: rule.AnyPair {
      if design.allows_approved(missing)
          and pair.obeys(design.names, design.rules)
          and not allows(design.names, missing, pair.first, pair.second) {
        design.is_broken_in(missing, examples)
      }
    }
  } by {
    if design.names.find(missing.determines) is some(target) {
      wider_gap_is_listed(design, all_gaps, examples, missing, pair, target)
    }
  }
}

// A pair that breaks the rule is inside a gap that breaks it too, so no approval has settled that.
proof fn wider_gap_is_listed(
  design: Design,
  all_gaps: [FieldSet],
  examples: [Example],
  missing: Rule,
  pair: rule.AnyPair,
  target: Size,
) {
  require design.lists_unsettled_gaps(all_gaps, examples), design.allows_approved(missing)
  require pair.obeys(design.names, design.rules),
    not allows(design.names, missing, pair.first, pair.second)
  require target < design.names.size, design.names[target] == missing.determines
  claim design.is_broken_in(missing, examples)

  same = agreement(pair.first, pair.second)
  naming.all_mean_the_same(design.names, design.dependencies, design.rules, pair.first, pair.second)
  if all_gaps.first_where(gap => within(same, gap) and not has(gap, target)) is some(gap) {
    prove every other: Pair {
      if is_whole(design.names, other) and agreement(other.first, other.second) == gap {
        not allows(design.names, missing, other.first, other.second)
      }
    }

    prove is_listed(gap, examples)
  }
}

// An approved pair that broke this rule would agree on all of the gap, and so be just the gap.
proof fn unsettled_gap_can_be_forbidden(design: Design, example: Example) {
  spec gap = agreement(example.pair.first, example.pair.second)

  require design.is_in_table(example), design.is_unsettled_gap(gap)

  claim design.can_be_forbidden(example)

  prove every target in 0..design.names.size {
    if gaps.is_gap_for(gap, design.names.size, design.dependencies, target) {
      design.is_remedy(
        Rule { given: example.shared, determines: design.names[target] },
        example.pair,
      )
    }
  } by {
    prove every at, name in design.names { example.shared.has(name) == gap[at] }
    prove every pair in design.approved {
      allows(
        design.names,
        Rule { given: example.shared, determines: design.names[target] },
        pair.first,
        pair.second,
      )
    } by {
      naming.all_mean_the_same(
        design.names, design.dependencies, design.rules, pair.first, pair.second,
      )
      prove has(agreement(pair.first, pair.second), target)
        or not within(gap, agreement(pair.first, pair.second))
    }
  }
}
