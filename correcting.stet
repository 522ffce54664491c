// Corrects a value's spelling in place, so that a review can go on from where it was.
part of armstrong

// Puts `right` in place of `wrong` in one field: in its samples, its column of the table, and the
// approved pairs. The table isn't rebuilt. If the field already has `right`, the two become one
// value, unless the table or an approval would then be untrue to the rules.
pub fn Design.correct(edit self, name: Text, wrong: Text, right: Text) fails Problem {
  field = naming.position(@names, name)
  is_used = @samples[field].has(wrong)
    or @approved.any(pair => pair.first[field] == wrong or pair.second[field] == wrong)
  if not is_used { fail :unknown_value(name, wrong) }
  if wrong == right { return }

  correction = Correction { field, wrong, right }
  for pair in @approved { @check_stays_possible(pair.first, pair.second, correction) }
  rows = @rows.map(row => correction.of_row(row))
  if @rows.any(row => row[field] == wrong) and @rows.any(row => row[field] == right) {
    @check_stays_exact(rows, correction)
  }

  @samples[field] = distinct(@samples[field].map(value => correction.of_value(value)))
  @rows = rows
  @approved = distinct_pairs(@approved.map(pair => correction.of_pair(pair)))
  @corrections.push(correction)
}

// Checks the corrected `rows` of a table that has both spellings.
fn Design.check_stays_exact(self, rows: [List<Text>], correction: Correction) fails Problem {
  for first in @rows {
    if first[correction.field] == correction.wrong {
      for second in @rows { @check_stays_possible(first, second, correction) }
    }
  }

  // Rows only come to agree in the corrected field, so a gap that's lost is one of that field's.
  if unshown(gaps.find(@names.size, @dependencies), rows) is some(gap) {
    hidden = Dependency { given: members(gap), target: correction.field }
    fail :would_hide(naming.named(@names, hidden))
  }
}

// Returns one of the sets in which no two of the rows agree exactly, if there are any.
fn unshown(sets: [FieldSet], rows: [List<Text>]) -> FieldSet? {
  var left = Set.of(sets)
  for at, first in rows {
    for second in rows[at + 1..] { _ = left.swap_remove(agreed_fields(first, second)) }
  }

  sets.first_where(set => left.has(set))
}

// Two rows that come to agree in the corrected field may have to agree in others too.
fn Design.check_stays_possible(self, first: [Text], second: [Text], correction: Correction)
    fails Problem {
  if not correction.joins(first, second) { return }
  same = agreed_fields(correction.of_row(first), correction.of_row(second))
  if @dependencies.find_where(dependency => dependency.forbids(same)) is some(at) {
    fail :would_break(@rules[at], Pair { first, second })
  }
}

// Keeps each pair where it first appears, with its rows in either order.
fn distinct_pairs(pairs: [Pair]) -> List<Pair> {
  var kept = Set<Pair>()
  for pair in pairs {
    if not kept.has(Pair { first: pair.second, second: pair.first }) { kept.add(pair) }
  }

  kept.keys()
}
