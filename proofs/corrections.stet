// The proof that a correction leaves an Armstrong table, whose samples are still used in order.
part of armstrong

spec fn Design.stays_possible(self, a: [Text], b: [Text], correction: Correction) -> Bool {
  all_allow(@names, @rules, correction.corrected(a), correction.corrected(b))
}

spec fn Design.is_obeyed_by(self, rows: [List<Text>]) -> Bool {
  every a in rows {
    a.size == @names.size and every b in rows { all_allow(@names, @rules, a, b) }
  }
}

// If the table lacks one of the spellings, then each two rows agree just where they did.
proof fn renaming_is_exact(design: Design, correction: Correction, rows: [List<Text>]) {
  require correction.field < design.names.size, correction.turns_table(design.rows, rows)
  require (every row in design.rows { row[correction.field] != correction.wrong })
    or every row in design.rows { row[correction.field] != correction.right }
  claim every i, a in design.rows {
    every j, b in design.rows { agreement(rows[i], rows[j]) == agreement(a, b) }
  }

  claim is_armstrong(design.names, design.rules, rows)
  claim shows_every_gap(rows, design.names.size, design.dependencies)

  prove every asked: Rule {
    holds(design.names, asked, rows) == holds(design.names, asked, design.rows)
  } by {
    prove every i, a in design.rows {
      every j, b in design.rows {
        allows(design.names, asked, rows[i], rows[j]) == allows(design.names, asked, a, b)
      }
    }
  }
}

proof fn table_obeys(design: Design) { claim design.is_obeyed_by(design.rows) }

// Two rows that don't have the old spelling stay as they were.
proof fn merging_obeys(design: Design, correction: Correction, rows: [List<Text>]) {
  require correction.field < design.names.size, correction.turns_table(design.rows, rows)
  require every a in design.rows {
    every b in design.rows {
      a[correction.field] != correction.wrong or design.stays_possible(a, b, correction)
    }
  }

  claim design.is_obeyed_by(rows)

  table_obeys(design)
}

proof fn merging_is_exact(design: Design, all_gaps: [FieldSet], rows: [List<Text>]) {
  require design.is_obeyed_by(rows), every gap in all_gaps { is_shown(gap, rows, rows.size) }
  require every field in 0..design.names.size {
    gaps.cover(all_gaps, design.names.size, design.dependencies, field)
  }

  claim is_armstrong(design.names, design.rules, rows)

  exactness.showing_is_exact(design.names, design.rules, design.dependencies, all_gaps, rows)
}

// The rows that showed the gap now agree in the corrected field too, so it's a gap for that field.
// Any other rows that broke the rule would then have to show it.
proof fn lost_gap_is_hidden(
  design: Design,
  correction: Correction,
  rows: [List<Text>],
  gap: FieldSet,
  dependency: Dependency,
  hidden: Rule,
) {
  require correction.field < design.names.size, correction.turns_table(design.rows, rows)
  require design.is_obeyed_by(rows), not is_shown(gap, rows, rows.size)
  require gaps.is_gap(gap, design.names.size, design.dependencies)
  require naming.is_named(design.names, dependency, hidden), dependency.target == correction.field
  require every field: Size { dependency.given.has(field) == has(gap, field) }
  claim design.would_hide(correction, hidden)

  prove every a in rows {
    every b in rows { all_permit(design.dependencies, agreement(a, b)) }
  }

  prove every i, a in design.rows {
    every j, b in design.rows {
      if i < j and agreement(a, b) == gap {
        gaps.is_gap_for(gap, design.names.size, design.dependencies, correction.field)
          and not allows(design.names, hidden, a, b)
      }
    }
  } by {
    prove agreement(rows[i], rows[j]) != gap and within(gap, agreement(rows[i], rows[j]))
  }

  prove gaps.is_gap_for(gap, design.names.size, design.dependencies, correction.field)
  prove every a in rows {
    every b in rows { allows(design.names, hidden, a, b) }
  } by {
    naming.means_the_same(design.names, dependency, hidden, a, b)
    prove agreement(a, b) != gap
  }
}

proof fn samples_stay_in_order(
  design: Design,
  correction: Correction,
  samples: [List<Text>],
  rows: [List<Text>],
) {
  require correction.field < design.names.size, correction.turns_table(design.rows, rows)
  require are_respelled(design.samples, samples, correction)
  claim are_used_in_order(samples, rows) and every row in rows { is_drawn_from(samples, row) }

  field = correction.field
  own = design.samples[field]
  values = own.map(value => spelling.respelled(value, correction.wrong, correction.right))
  first_appearances_keep_order(values)
  prove every at, row in rows {
    every next in 1..samples[field].size {
      if row[field] == samples[field][next] {
        any above in 0..at { rows[above][field] == samples[field][next - 1] }
      }
    }
  } by {
    if row[field] == samples[field][next] and own.find(design.rows[at][field]) is some(later) {
      if values[..later].find(samples[field][next - 1]) is some(earlier) {
        earlier_sample_is_above(design, field, at, earlier, later)
      }
    }
  }
}

proof fn earlier_sample_is_above(design: Design, field: Int, at: Int, earlier: Int, later: Int) {
  require 0 <= field < design.names.size, 0 <= at < design.rows.size
  require 0 <= earlier < later < design.samples[field].size
  require design.rows[at][field] == design.samples[field][later]
  claim any above in 0..at { design.rows[above][field] == design.samples[field][earlier] }
  decreases later

  if design.rows[..at].find_where(row => row[field] == design.samples[field][later - 1])
        is some(above)
      and earlier < later - 1 {
    earlier_sample_is_above(design, field, above, earlier, later - 1)
  }
}

proof fn first_appearances_keep_order(values: [Text]) {
  claim every at, value in values {
    every next in 1..without_repeats(values).size {
      if value == without_repeats(values)[next] {
        any before in 0..at { values[before] == without_repeats(values)[next - 1] }
      }
    }
  }

  if not values.is_empty() {
    start = values[..values.size - 1]
    first_appearances_keep_order(start)

    // The package's own proof can do without this, but an importer's can't.
    keeps_each_value(start)
  }
}
