// A table of numbers in place of sample values, which grows by a row at a time and always obeys its
// dependencies.
import ./dependency { Dependency, all_permit, is_about, overlap_is_permitted }
import ./sets { FieldSet, agreed_fields, agreement }

// For each field, the position of one of its samples.
pub type Row = List<Size>

pub type Pattern {
  pub readonly dependencies: List<Dependency>,
  pub readonly rows: List<Row>,
  // How many values each field uses.
  pub readonly used: List<Size>,
}
  claim every dependency in @dependencies { is_about(dependency, @used.size) }
  claim @rows.size > 0 and every row in @rows { row.size == @used.size }
  claim every row in @rows {
    every field in 0..@used.size { row[field] < @used[field] }
  }
  // No value is skipped, so `used` is a true count, and values first appear in order.
  claim every field, count in @used {
    every value in 0..count { appears(@rows, field, value) }
  }
  claim every at, row in @rows {
    every field, value in row { value == 0 or appears(@rows[..at], field, value - 1) }
  }
  claim every count in @used { count <= @rows.size }
  claim every a in @rows {
    every b in @rows { all_permit(@dependencies, agreement(a, b)) }
  }

pub spec fn appears(rows: [Row], field: Int, value: Int) -> Bool {
  any row in rows { 0 <= field < row.size and row[field] == value }
}

// Whether two of the rows agree on `gap`, and on nothing else.
pub spec fn shows(rows: [Row], gap: [Bool]) -> Bool {
  any a in rows {
    any b in rows { agreement(a, b) == gap }
  }
}

// Whether `row` could join the pattern without breaking a dependency or skipping a value.
pub spec fn Pattern.admits(self, row: [Size]) -> Bool {
  row.size == @used.size
    and (every field, value in row { value <= @used[field] })
    and every other in @rows { all_permit(@dependencies, agreement(row, other)) }
}

// Returns a pattern of one row.
pub fn Pattern.new(count: Size, dependencies: [Dependency]) -> Pattern {
  proved require every dependency in dependencies { is_about(dependency, count) }
  claim result.used.size == count and result.dependencies == dependencies

  Pattern { dependencies, rows: [List.filled(count, 0)], used: List.filled(count, 1) }
}

// Returns a row that copies `gap` from `partner`, and has a new value in every other field. That's
// always safe, since it can only agree with another row where both the gap and the partner do.
pub fn Pattern.fresh_row(self, partner: Row, gap: FieldSet) -> Row {
  proved require @rows.has(partner)
  proved require gap.size == @used.size and all_permit(@dependencies, gap)
  claim @admits(result) and agreement(result, partner) == gap

  row = List.filled_by(gap.size, field => if gap[field] { partner[field] } else { @used[field] })
  prove every other in @rows { all_permit(@dependencies, agreement(row, other)) } by {
    // Without this, the proof takes a long search, which small edits upset.
    overlap_is_permitted(@dependencies, gap, agreement(partner, other), agreement(row, other))
  }

  row
}

pub fn Pattern.can_take(self, row: [Size]) -> Bool {
  proved require row.size == @used.size and every field, value in row { value <= @used[field] }
  claim result == @admits(row)

  @rows.all(other => {
    same = agreed_fields(row, other)
    not @dependencies.any(dependency => dependency.forbids(same))
  })
}

pub fn Pattern.push(edit self, take row: Row) {
  proved require @admits(row)
  claim @rows == old @rows + [old row]
  claim @dependencies == old @dependencies and @used.size == old @used.size
  claim every field, value in old row { @used[field] == max((old @used)[field], value + 1) }

  @used = List.filled_by(row.size, field => max(@used[field], row[field] + 1))
  @rows.push(row)
}
