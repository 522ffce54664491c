// Corrects a value's spelling in place, so that a review can go on from where it was.
part of armstrong

// Puts `right` in place of `wrong` in one field: in its samples, its column of the table, and the
// approved pairs. The table isn't rebuilt. If the field already has `right`, the two become one
// value, unless the table or an approval would then be untrue to the rules.
pub fn Design.correct(edit self, name: Text, wrong: Text, right: Text) fails Problem {
  field = naming.position(@names, name)
  is_used = @samples[field].has(wrong)
    or @approved.any(pair => pair.first[field] == wrong or pair.second[field] == wrong)
  if not is_used { fail :unknown_value(name, wrong) }
  if wrong == right { return }

  correction = Correction { field, wrong, right }
  for pair in @approved { @check_stays_possible(pair.first, pair.second, correction) }
  for at, first in @rows {
    if first[field] == wrong or first[field] == right {
      for second in @rows[at + 1..] { @check_stays_possible(first, second, correction) }
    }
  }

  @samples[field] = distinct(@samples[field].map(value => correction.of_value(value)))
  @rows = @rows.map(row => correction.of_row(row))
  @approved = distinct_pairs(@approved.map(pair => correction.of_pair(pair)))
  @corrections.push(correction)
}

// Two rows that come to agree in the corrected field may have to agree in others too.
fn Design.check_stays_possible(self, first: [Text], second: [Text], correction: Correction)
    fails Problem {
  if not correction.joins(first, second) { return }
  same = agreed_fields(correction.of_row(first), correction.of_row(second))
  if @dependencies.find_where(dependency => dependency.forbids(same)) is some(at) {
    fail :would_break(@rules[at], Pair { first, second })
  }
}

// Keeps each pair where it first appears, with its rows in either order.
fn distinct_pairs(pairs: [Pair]) -> List<Pair> {
  var kept = Set<Pair>()
  for pair in pairs {
    if not kept.has(Pair { first: pair.second, second: pair.first }) { kept.add(pair) }
  }

  kept.keys()
}
