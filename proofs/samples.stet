// Lemmas about the order of a field's samples.
part of armstrong

proof fn keeps_the_start(own: [Text], added: [Text]) {
  require are_distinct(own)
  claim own.is_prefix_of(without_repeats(own + added))
  decreases added.size

  if added.is_empty() {
    keeps_distinct_values(own)
  } else {
    keeps_the_start(own, added[..added.size - 1])
  }
}

proof fn keeps_distinct_values(values: [Text]) {
  require are_distinct(values)
  claim without_repeats(values) == values

  if not values.is_empty() { keeps_distinct_values(values[..values.size - 1]) }
}

proof fn keeps_each_value(values: [Text]) {
  claim every value in values { without_repeats(values).has(value) }
  claim every value in without_repeats(values) { values.has(value) }
}
