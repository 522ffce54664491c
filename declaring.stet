// Takes in the fields, their samples and the first rules.
part of armstrong

// A column, and the values that may appear in it. A sample that's repeated counts once. A closed
// field has no more values, so a shortage only names it if the open fields can't help.
pub data Field { name: Text, samples: List<Text>, is_closed: Bool = false }

// Declares the fields and the rules, and builds the first table.
pub fn Design.new(fields: [Field], rules: [Rule]) -> Design fails Problem {
  claim if succeeds {
    result.rules == rules
      and result.names == fields.map(field => field.name)
      and result.approved.is_empty()
  }

  spec marked = fields.filter(field => field.is_closed).map(field => field.name)
  claim if succeeds { result.closed == marked }

  claim if succeeds {
    every at, field in fields { result.samples[at] == without_repeats(field.samples) }
  }

  claim if succeeds {
    every at, field in fields {
      every value: Text { result.samples[at].has(value) == field.samples.has(value) }
    }
  }

  // Only a shortage can stop fields with distinct names, and rules that use those names.
  spec listed = fields.map(field => field.name)
  claim (are_distinct(listed) and every declared in rules { is_known(listed, declared) })
    == (succeeds or fails :too_few_samples(_))

  // There's a shortage only if no table that's tried fits. It's that of the nearest attempt,
  // or else just enough in the open fields.
  spec supplied = fields.map(field => without_repeats(field.samples))
  claim if succeeds or fails :too_few_samples(_) {
    numbered = naming.all_numbered(listed, rules)
    if can_be_met(counted(supplied), numbered) {
      succeeds
    } else {
      fails :too_few_samples(lacking)
        and are_real(lacking, listed, supplied)
        and is_due(lacking, listed, supplied, marked, numbered)
    }
  }

  // Ample samples always make a table, with at most one row more than it has gaps to show.
  claim if succeeds or fails :too_few_samples(_) {
    all_gaps = gaps.find(listed.size, naming.all_numbered(listed, rules))
    if are_ample(supplied, all_gaps) { succeeds and result.rows.size <= 1 + all_gaps.size }
  }

  // A field of yes or no is never asked for a third value, if plenty in other fields can spare it.
  claim if succeeds or fails :too_few_samples(_) {
    numbered = naming.all_numbered(listed, rules)
    if are_two_enough(counted(supplied), gaps.find(listed.size, numbered).size, numbered) {
      succeeds
    }
  }

  claim if not are_distinct(listed) {
    fails :duplicate_field(name)
      and any at, each in listed { each == name and listed[..at].has(name) }
  } else if any declared in rules { not is_known(listed, declared) } {
    fails :unknown_field(name) and any declared in rules { is_unknown_in(listed, declared, name) }
  }

  names = fields.map(field => field.name)
  for at, name in names {
    if names[..at].has(name) { fail :duplicate_field(name) }
  }

  samples = fields.map(field => distinct(field.samples))
  prove samples == supplied
  closed = fields.filter(field => field.is_closed).map(field => field.name)
  dependencies = naming.all_numbered(names, rules)
  rows = table.build(names, samples, closed, dependencies)
  index = Index(samples)
  Design { names, samples, closed, rules, dependencies, rows, index }
}

// Gives a field more samples, for the next time that the table is rebuilt.
// A closed field takes them too, and stays closed.
pub fn Design.add_samples(edit self, name: Text, values: [Text]) fails Problem {
  claim succeeds == @names.has(name)
  claim if fails {
    fails :unknown_field(unknown) and unknown == name and identical(self, old self)
  }

  claim every at, each in @names {
    every value: Text {
      @samples[at].has(value)
        == ((old @samples)[at].has(value) or (each == name and values.has(value)))
    }
  }

  // The new values go after the old ones, in the order given.
  claim every at, each in @names {
    @samples[at]
      == if each == name {
        without_repeats((old @samples)[at] + values)
      } else {
        (old @samples)[at]
      }
  }

  claim @has_only_gained_samples(old self)

  field = naming.position(@names, name)
  spec earlier = @samples[field]
  proof keeps_distinct_values(earlier)
  proof keeps_the_start(earlier, values)
  for done, value in values {
    invariant @samples[field] == without_repeats(earlier + values[..done])

    @index.add_sample(edit @samples, field, value)
  }
}

pub spec fn Design.has_only_gained_samples(self, before: Design) -> Bool {
  @differs_only_in_data(before)
    and @approved == before.approved
    and every at, values in before.samples { values.size <= @samples[at].size }
}

// Keeps each value where it first appears.
pub spec fn without_repeats(values: [Text]) -> [Text] {
  claim are_distinct(result) and result.size <= values.size
  claim every value: Text { result.has(value) == values.has(value) }

  last = values.last() else return []
  earlier = without_repeats(values[..values.size - 1])
  if earlier.has(last) { earlier } else { earlier + [last] }
}

fn distinct(values: [Text]) -> List<Text> {
  claim result == without_repeats(values)
  claim are_distinct(result)
  claim every value: Text { result.has(value) == values.has(value) }

  var seen = Set<Text>()
  for at, value in values {
    invariant seen.keys() == without_repeats(values[..at])

    seen.add(value)
  }

  seen.keys()
}
