// The last resort, for fields that have few samples and can't be given more, such as yes or no.
//
// It spends the values of the plentiful fields freely, so that every other field needs only two.
// Two rows share a plentiful value only to show a gap, and if each dependency is given a plentiful
// field, then no other pair can break one.
import ./demand { are_two_enough, is_met, is_plentiful }
import ./dependency { Dependency, all_permit, closure, is_about, is_constant }
import ./gaps { are_permitted }
import ./pattern { Pattern, Row, shows }
import ./sets { FieldSet, agreement, has, within }

// The fields that are in neither set are the scarce ones.
type Supply { constant: FieldSet, plentiful: FieldSet }

fn Supply.of(counts: [Int], gap_count: Size, dependencies: [Dependency]) -> Supply {
  proved require every dependency in dependencies { is_about(dependency, counts.size) }
  claim result.constant.size == counts.size and result.plentiful.size == counts.size
  claim all_permit(dependencies, result.constant)
  claim every field in 0..counts.size {
    result.constant[field] == is_constant(field, counts.size, dependencies)
      and result.plentiful[field] == is_plentiful(field, counts, gap_count, dependencies)
  }

  constant = closure(dependencies, [], counts.size)
  plentiful =
    List.filled_by(counts.size, field => not constant[field] and counts[field] > 2 * gap_count)
  Supply { constant, plentiful }
}

// Whether this many samples would fill the longest table that `build` could make. Trying a shorter
// one on fewer would mean that more samples could lose a table, since they steer it.
pub fn is_possible(counts: [Int], gap_count: Size, dependencies: [Dependency]) -> Bool {
  proved require every dependency in dependencies { is_about(dependency, counts.size) }
  claim result == are_two_enough(counts, gap_count, dependencies)

  Supply { constant, plentiful } = Supply.of(counts, gap_count, dependencies)
  for field, count in counts {
    if count < if constant[field] { 1 } else { 2 } { return false }
  }

  dependencies.all(
    each => each.given.has(each.target)
      or constant[each.target]
      or each.given.any(field => plentiful[field])
  )
}

pub fn build(counts: [Int], dependencies: [Dependency], gaps: [FieldSet]) -> Pattern {
  proved require every dependency in dependencies { is_about(dependency, counts.size) }
  proved require are_permitted(gaps, counts.size, dependencies)
  proved require are_two_enough(counts, gaps.size, dependencies)
  claim result.dependencies == dependencies and is_met(result.used, counts)
  claim every gap in gaps { shows(result.rows, gap) }

  Supply.of(counts, gaps.size, dependencies).pattern_for(dependencies, gaps)
}

// Whether two rows may agree in any way that includes the constant fields, and no plentiful one.
spec fn Supply.suits(self, dependencies: [Dependency]) -> Bool {
  @plentiful.size == @constant.size
    and all_permit(dependencies, @constant)
    and (every field in 0..@constant.size { not (@constant[field] and @plentiful[field]) })
    and every dependency in dependencies {
      is_about(dependency, @constant.size)
        and (dependency.given.has(dependency.target)
          or has(@constant, dependency.target)
          or any field in dependency.given { has(@plentiful, field) })
    }
}

// Whether a pattern has one value in each constant field, and at most two in each scarce one.
spec fn Supply.is_kept_by(self, pattern: Pattern) -> Bool {
  pattern.used.size == @constant.size and every field, used in pattern.used {
    has(@plentiful, field) or used <= if has(@constant, field) { 1 } else { 2 }
  }
}

fn Supply.pattern_for(self, dependencies: [Dependency], gaps: [FieldSet]) -> Pattern {
  proved require @suits(dependencies) and are_permitted(gaps, @constant.size, dependencies)
  proved require every gap in gaps { within(@constant, gap) }
  claim result.dependencies == dependencies and @is_kept_by(result)
  claim result.rows.size <= 1 + 2 * gaps.size
  claim every gap in gaps { shows(result.rows, gap) }

  var pattern = Pattern.new(@constant.size, dependencies)
  for at, gap in gaps {
    // No field has more values than there are rows, so a plentiful one never runs out.
    invariant pattern.rows.size <= 1 + 2 * at

    @show(edit pattern, gap)
  }

  pattern
}

// Pairs a new row with the first if it can, and otherwise with another new one.
fn Supply.show(self, edit pattern: Pattern, gap: FieldSet) {
  proved require @suits(pattern.dependencies) and @is_kept_by(pattern)
  proved require gap.size == @constant.size and within(@constant, gap)
  proved require all_permit(pattern.dependencies, gap)
  claim pattern.dependencies == old pattern.dependencies and @is_kept_by(pattern)
  claim pattern.rows.size <= old pattern.rows.size + 2
  claim every row in old pattern.rows { pattern.rows.has(row) }
  claim shows(pattern.rows, gap)

  row = @row_beside(pattern, pattern.rows[0], gap)
  if pattern.can_take(row) {
    pattern.push(row)
    return
  }

  partner = @row_beside(pattern, pattern.rows[0], @constant)
  pattern.push(partner)
  pattern.push(@row_beside(pattern, partner, gap))
}

// Returns a row that agrees with `partner` on just `same`. Elsewhere, it has a new value in each
// plentiful field, and the other of the two in each scarce one.
fn Supply.row_beside(self, pattern: Pattern, partner: Row, same: FieldSet) -> Row {
  proved require @suits(pattern.dependencies) and @is_kept_by(pattern) and pattern.rows.has(partner)
  proved require same.size == @constant.size and within(@constant, same)
  claim agreement(result, partner) == same

  List.filled_by(same.size, field => if same[field] {
    partner[field]
  } else if @plentiful[field] {
    pattern.used[field]
  } else if partner[field] == 0 {
    1
  } else {
    0
  })
}
