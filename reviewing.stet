// Picks out pairs of the table's rows for the designer to judge.
part of armstrong

// Two rows of the table, with their positions and the names of the fields in which they agree.
pub data Example { positions: (Size, Size), pair: Pair, shared: List<Text> }

// Returns the rows at two positions, counting from 0, or none if the table lacks either.
pub fn Design.example(self, first: Int, second: Int) -> Example? {
  claim (result is not none) == (0 <= first < @rows.size and 0 <= second < @rows.size)
  claim if result is some(found) {
    @is_in_table(found) and found.positions.0 == first and found.positions.1 == second
  }

  if 0 <= first < @rows.size and 0 <= second < @rows.size {
    @example_at(first, second)
  } else {
    none
  }
}

fn Design.example_at(self, first: Size, second: Size) -> Example {
  proved require first < @rows.size and second < @rows.size
  claim @is_in_table(result) and result.positions == (first, second)

  pair = Pair { first: @rows[first], second: @rows[second] }
  Example { positions: (first, second), pair, shared: @shared_by(pair) }
}

fn Design.shared_by(self, pair: Pair) -> List<Text> {
  proved require is_whole(@names, pair)
  claim result == @names.filter(name => agree_on(@names, name, pair.first, pair.second))

  var shared = List<Text>()
  for at, name in @names {
    if pair.first[at] == pair.second[at] { shared.push(name) }
  }

  shared
}

// Whether an example is two rows of the table, with just the fields that they share, in order.
pub spec fn Design.is_in_table(self, example: Example) -> Bool {
  (first, second) = example.positions
  first < @rows.size
    and second < @rows.size
    and example.pair.first == @rows[first]
    and example.pair.second == @rows[second]
    and example.shared == @names.filter(name => agree_on(@names, name, @rows[first], @rows[second]))
}

// Returns two rows that break a rule, or none if the rule follows from those declared.
pub fn Design.counterexample(self, asked: Rule) -> Example? fails Problem {
  claim succeeds == is_known(@names, asked)
  claim succeeds or (fails :unknown_field(name) and is_unknown_in(@names, asked, name))
  claim if succeeds { (result is none) == follows(@names, asked, @rules) }
  claim if succeeds and result is some(found) {
    @is_in_table(found) and not allows(@names, asked, found.pair.first, found.pair.second)
  }

  _ = naming.numbered(@names, asked)
  for first, a in @rows {
    invariant every done in @rows[..first] {
      every b in @rows { allows(@names, asked, done, b) }
    }

    if @rows.find_where(b => asked.forbids(@names, a, b)) is some(second) {
      return @example_at(first, second)
    }
  }

  none
}

// Returns the pairs that still need the designer's verdict. Each rule that could be missing is
// broken by one of them, so when there are none left, the design is complete.
pub fn Design.unreviewed(self) -> List<Example> {
  claim every example in result { @is_in_table(example) }

  // No rule that could be missing is overlooked.
  claim every missing: Rule {
    if @could_be_missing(missing) { @is_broken_in(missing, result) }
  }

  // No verdict is wasted. Some rule could still forbid each pair, and no two ask the same question.
  claim every example in result { @can_be_forbidden(example) }
  claim result.all_distinct(example => agreement(example.pair.first, example.pair.second))

  all_gaps = gaps.find(@names.size, @dependencies)
  var unsettled = Set.of(all_gaps)
  for at, pair in @approved {
    invariant every set: FieldSet {
      unsettled.has(set)
        == (gaps.is_gap(set, @names.size, @dependencies) and not is_settled(set, @approved[..at]))
    }

    _ = unsettled.swap_remove(agreed_fields(pair.first, pair.second))
  }

  examples = cross_off(edit unsettled, @rows).map(found => @example_at(found.0, found.1))
  prove every set: FieldSet { not unsettled.has(set) }
  prove @is_listing(examples)
  proof nothing_is_overlooked(self, all_gaps, examples)
  prove every example in examples { @can_be_forbidden(example) } by {
    unsettled_gap_can_be_forbidden(self, example)
  }

  examples
}

pub spec fn Design.could_be_missing(self, asked: Rule) -> Bool {
  @allows_approved(asked) and not follows(@names, asked, @rules)
}

pub spec fn Design.is_broken_in(self, asked: Rule, examples: [Example]) -> Bool {
  any example in examples {
    not allows(@names, asked, example.pair.first, example.pair.second)
  }
}

// Whether the fields that an example's rows share could yet determine one in which they differ.
pub spec fn Design.can_be_forbidden(self, example: Example) -> Bool {
  any name in @names {
    @is_remedy(Rule { given: example.shared, determines: name }, example.pair)
  }
}
