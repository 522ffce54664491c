// Corrects a value's spelling in place, so that a review can go on from where it was.
part of armstrong

// Puts `right` in place of `wrong` in one field: in its samples, its column of the table, and the
// approved pairs. The table isn't rebuilt. If the field already has `right`, the two become one
// value, unless the table or an approval would then be untrue to the rules.
pub fn Design.correct(edit self, name: Text, wrong: Text, right: Text) fails Problem {
  claim @names.has(name) or (fails :unknown_field(unknown) and unknown == name)

  // A known spelling is only refused if the new one is in use too, and merging them does real harm.
  claim if @names.find(name) is some(field) {
    correction = Correction { field, wrong, right }
    if not (old self).has_value(field, wrong) {
      fails :unknown_value(named, value) and named == name and value == wrong
    } else if wrong == right or not (old self).has_value(field, right) {
      succeeds
    } else {
      succeeds
        or (fails :would_break(broken, pair) and @would_break(correction, broken, pair))
        or (fails :would_hide(hidden) and @would_hide(correction, hidden))
    }
  }

  claim if succeeds and wrong != right and @names.find(name) is some(field) {
    @is_corrected_from(old self, Correction { field, wrong, right })
  } else {
    identical(self, old self)
  }

  // The slip is gone. If the spelling is new to the field, each two rows agree just where they did.
  claim if succeeds and wrong != right and @names.find(name) is some(field) {
    not @has_value(field, wrong)
  }

  claim if @names.find(name) is some(field) and not (old self).has_value(field, right) {
    every i, a in old @rows {
      every j, b in old @rows { agreement(@rows[i], @rows[j]) == agreement(a, b) }
    }
  }

  field = naming.position(@names, name)
  is_used = @samples[field].has(wrong)
    or @approved.any(pair => pair.first[field] == wrong or pair.second[field] == wrong)
  if not is_used { fail :unknown_value(name, wrong) }
  if wrong == right { return }

  correction = Correction { field, wrong, right }
  for pair in @approved { @check_stays_possible(pair.first, pair.second, correction) }

  rows = @rows.map(row => correction.of_row(row))
  if @rows.any(row => row[field] == wrong) and @rows.any(row => row[field] == right) {
    @check_stays_exact(rows, correction)
  } else {
    proof renaming_is_exact(self, correction, rows)
  }

  spec before = self
  samples = distinct(@samples[field].map(value => correction.of_value(value)))
  approved = @approved.map(pair => correction.of_pair(pair))
  @index.replace_samples(edit @samples, field, samples)
  @index.replace_approvals(edit @approved, approved)
  @rows = rows
  proof samples_stay_in_order(before, correction, @samples, @rows)
  @corrections.push(correction)
}

// Checks the corrected `rows` of a table that has both spellings.
fn Design.check_stays_exact(self, rows: [List<Text>], correction: Correction) fails Problem {
  proved require correction.field < @names.size and correction.turns_table(@rows, rows)
  claim if succeeds {
    is_armstrong(@names, @rules, rows) and shows_every_gap(rows, @names.size, @dependencies)
  } else {
    (fails :would_break(broken, pair) and @would_break(correction, broken, pair))
      or (fails :would_hide(hidden) and @would_hide(correction, hidden))
  }

  for at, first in @rows {
    invariant every done in @rows[..at] {
      every other in @rows {
        done[correction.field] != correction.wrong or @stays_possible(done, other, correction)
      }
    }

    if first[correction.field] == correction.wrong {
      for next, second in @rows {
        invariant every other in @rows[..next] { @stays_possible(first, other, correction) }

        @check_stays_possible(first, second, correction)
      }
    }
  }

  proof merging_obeys(self, correction, rows)

  // Rows only come to agree in the corrected field, so a gap that's lost is one of that field's.
  all_gaps = gaps.find(@names.size, @dependencies)
  var unshown = Set.of(all_gaps)
  _ = cross_off(edit unshown, rows)
  if all_gaps.first_where(each => unshown.has(each)) is some(gap) {
    dependency = Dependency { given: members(gap), target: correction.field }
    hidden = naming.named(@names, dependency)
    proof lost_gap_is_hidden(self, correction, rows, gap, dependency, hidden)
    fail :would_hide(hidden)
  }

  proof merging_is_exact(self, all_gaps, rows)
}

// Two rows that come to agree in the corrected field may have to agree in others too.
fn Design.check_stays_possible(self, first: [Text], second: [Text], correction: Correction)
    fails Problem {
  proved require first.size == @names.size and second.size == @names.size
  proved require correction.field < @names.size and all_allow(@names, @rules, first, second)
  claim if succeeds {
    @stays_possible(first, second, correction)
  } else {
    fails :would_break(broken, pair)
      and pair.first == first
      and pair.second == second
      and correction.joins(first, second)
      and @rules.has(broken)
      and not allows(@names, broken, correction.corrected(first), correction.corrected(second))
  }

  proof naming.all_mean_the_same(
    @names,
    @dependencies,
    @rules,
    correction.corrected(first),
    correction.corrected(second),
  )
  if not correction.joins(first, second) { return }
  same = agreed_fields(correction.of_row(first), correction.of_row(second))
  if @dependencies.find_where(dependency => dependency.forbids(same)) is some(at) {
    proof naming.means_the_same(
      @names,
      @dependencies[at],
      @rules[at],
      correction.corrected(first),
      correction.corrected(second),
    )
    fail :would_break(@rules[at], Pair { first, second })
  }
}

// Whether a value is one of a field's samples, or is in that field of the table or an approved
// pair.
pub spec fn Design.has_value(self, field: Int, value: Text) -> Bool {
  (@samples.get(field) is some(values) and values.has(value))
    or (any row in @rows { row.get(field) == value })
    or any pair in @approved {
      pair.first.get(field) == value or pair.second.get(field) == value
    }
}

// Whether the new spelling stands wherever the old one stood, and nothing else has changed but that
// samples or approvals which are now the same count once.
internal spec fn Design.is_corrected_from(self, before: Design, correction: Correction) -> Bool {
  identical(self, Design {
    ..before,
    samples: @samples,
    rows: @rows,
    approved: @approved,
    index: @index,
    corrections: @corrections,
  })
    and @corrections == before.corrections + [correction]
    and correction.turns_table(before.rows, @rows)
    and are_respelled(before.samples, @samples, correction)
    and (every was in before.approved {
      any pair in @approved {
        correction.turns(was, pair)
          or correction.turns(was, Pair { first: pair.second, second: pair.first })
      }
    })
    and every at, pair in @approved {
      (any was in before.approved { correction.turns(was, pair) })
        and not rule.is_among(pair, @approved[..at])
    }
}

// Whether `pair` is approved or in the table, and would break a declared rule once it's corrected.
internal spec fn Design.would_break(
  self,
  correction: Correction,
  broken: Rule,
  pair: Pair,
) -> Bool {
  @rules.has(broken)
    and (@approved.has(pair) or (@rows.has(pair.first) and @rows.has(pair.second)))
    and not allows(
      @names,
      broken,
      correction.corrected(pair.first),
      correction.corrected(pair.second),
    )
}

// Whether a rule doesn't follow from those declared, and no two corrected rows would break it.
internal spec fn Design.would_hide(self, correction: Correction, hidden: Rule) -> Bool {
  is_known(@names, hidden) and not follows(@names, hidden, @rules) and every a in @rows {
    every b in @rows {
      allows(@names, hidden, correction.corrected(a), correction.corrected(b))
    }
  }
}

internal spec fn are_respelled(
  before: [List<Text>],
  after: [List<Text>],
  correction: Correction,
) -> Bool {
  after.size == before.size and every field, values in before {
    after[field]
      == if field == correction.field {
        without_repeats(
          values.map(value => spelling.respelled(value, correction.wrong, correction.right))
        )
      } else {
        values
      }
  }
}
