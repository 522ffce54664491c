// Corrects a value's spelling in place, so that a review can go on from where it was.
part of armstrong

// Puts `right` in place of `wrong` in one field: in its samples, its column of the table, and the
// approved pairs. The table isn't rebuilt.
pub fn Design.correct(edit self, name: Text, wrong: Text, right: Text) fails Problem {
  field = naming.position(@names, name)
  is_used = @samples[field].has(wrong)
    or @approved.any(pair => pair.first[field] == wrong or pair.second[field] == wrong)
  if not is_used { fail :unknown_value(name, wrong) }
  if wrong == right { return }

  correction = Correction { field, wrong, right }
  @samples[field] = distinct(@samples[field].map(value => correction.of_value(value)))
  @rows = @rows.map(row => correction.of_row(row))
  @approved = @approved.map(pair => correction.of_pair(pair))
  @corrections.push(correction)
}
