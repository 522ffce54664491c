// Takes in the fields, their samples and the first rules.
part of armstrong

// A column, and the values that may appear in it. A sample that's repeated counts once. A closed
// field has no more values, so a shortage only names it if the open fields can't help.
pub data Field { name: Text, samples: List<Text>, is_closed: Bool = false }

// Declares the fields and the rules, and builds the first table.
pub fn Design.new(fields: [Field], rules: [Rule]) -> Design fails Problem {
  spec listed = names_of(fields)
  spec supplied = samples_of(fields)
  claim if succeeds { result.is_declared_by(fields, rules) }

  // Only a shortage can stop fields with distinct names, and rules that use those names. There's
  // one only if no table that's tried fits.
  claim if not are_distinct(listed) {
    fails :duplicate_field(name)
      and any at, each in listed { each == name and listed[..at].has(name) }
  } else if any declared in rules { not is_known(listed, declared) } {
    fails :unknown_field(name) and any declared in rules { is_unknown_in(listed, declared, name) }
  } else if can_be_met(counted(supplied), naming.all_numbered(listed, rules)) {
    succeeds
  } else {
    fails :too_few_samples(lacking)
      and are_real(lacking, listed, supplied)
      and is_due(lacking, listed, supplied, closed_of(fields), naming.all_numbered(listed, rules))
  }

  // Ample samples always make a short table, and plenty in some fields lets the rest do with two.
  claim if succeeds or fails :too_few_samples(_) {
    numbered = naming.all_numbered(listed, rules)
    all_gaps = gaps.find(listed.size, numbered)
    (if are_ample(counted(supplied), all_gaps) {
      succeeds and result.rows.size <= 1 + all_gaps.size
    }) and if are_two_enough(counted(supplied), all_gaps.size, numbered) { succeeds }
  }

  names = fields.map(field => field.name)
  for at, name in names {
    if names[..at].has(name) { fail :duplicate_field(name) }
  }

  samples = fields.map(field => distinct(field.samples))
  prove samples == supplied
  closed = fields.filter(field => field.is_closed).map(field => field.name)
  dependencies = naming.all_numbered(names, rules)
  rows = table.build(names, samples, closed, dependencies)
  index = Index(samples)
  Design { names, samples, closed, rules, dependencies, rows, index }
}

// Gives a field more samples, for the next time that the table is rebuilt.
// A closed field takes them too, and stays closed.
pub fn Design.add_samples(edit self, name: Text, values: [Text]) fails Problem {
  claim succeeds == @names.has(name)
  claim if fails {
    fails :unknown_field(unknown) and unknown == name and identical(self, old self)
  }

  // The new values go after the old ones, in the order given.
  claim every at, each in @names {
    @samples[at]
      == if each == name {
        without_repeats((old @samples)[at] + values)
      } else {
        (old @samples)[at]
      }
  }

  claim @has_only_gained_samples(old self)

  field = naming.position(@names, name)
  spec earlier = @samples[field]
  proof keeps_distinct_values(earlier)
  proof keeps_the_start(earlier, values)
  for done, value in values {
    invariant @samples[field] == without_repeats(earlier + values[..done])

    @index.add_sample(edit @samples, field, value)
  }
}

fn distinct(values: [Text]) -> List<Text> {
  claim result == without_repeats(values)
  claim are_distinct(result)
  claim every value: Text { result.has(value) == values.has(value) }

  var seen = Set<Text>()
  for at, value in values {
    invariant seen.keys() == without_repeats(values[..at])

    seen.add(value)
  }

  seen.keys()
}

// Whether a design has just these fields and rules, and no approvals yet.
spec fn Design.is_declared_by(self, fields: [Field], rules: [Rule]) -> Bool {
  @names == names_of(fields)
    and @samples == samples_of(fields)
    and @closed == closed_of(fields)
    and @rules == rules
    and @approved.is_empty()
}

internal spec fn names_of(fields: [Field]) -> [Text] { fields.map(field => field.name) }

internal spec fn samples_of(fields: [Field]) -> [List<Text>] {
  fields.map(field => without_repeats(field.samples))
}

internal spec fn closed_of(fields: [Field]) -> [Text] {
  fields.filter(field => field.is_closed).map(field => field.name)
}

pub spec fn Design.has_only_gained_samples(self, before: Design) -> Bool {
  @differs_only_in_data(before)
    and @approved == before.approved
    and every at, values in before.samples { values.size <= @samples[at].size }
}

// Keeps each value where it first appears.
pub spec fn without_repeats(values: [Text]) -> [Text] {
  claim are_distinct(result) and result.size <= values.size
  claim every value: Text { result.has(value) == values.has(value) }

  last = values.last() else return []
  earlier = without_repeats(values[..values.size - 1])
  if earlier.has(last) { earlier } else { earlier + [last] }
}
