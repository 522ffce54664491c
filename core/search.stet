// Builds a pattern that shows every gap, with few rows and few values.
//
// Each gap that no two rows show yet gets a new row, which agrees on just that gap with a partner
// among the earlier rows. The new row starts out with new values, which is always safe, and then
// trades them for old ones wherever that breaks no dependency.
import ./dependency { Dependency, all_permit, closure, is_about }
import ./gaps { are_permitted }
import ./pattern { Pattern, Row, shows }
import ./sets { FieldSet, agreed_fields, agreement }

// How many of a field's old values are tried in a new row. Like `partner_count`, this only limits
// how hard the search looks for savings.
const max_trades = 16

// A pattern, and the gaps that it has yet to show.
type Draft { pattern: Pattern, open: List<FieldSet> }

pub fn build(count: Size, dependencies: [Dependency], gaps: [FieldSet]) -> Pattern {
  proved require every dependency in dependencies { is_about(dependency, count) }
  proved require are_permitted(gaps, count, dependencies)
  claim result.used.size == count and result.dependencies == dependencies
  claim every gap in gaps { shows(result.rows, gap) }

  // Rows that are nearly alike go first, since they often show the smaller gaps between them.
  open = gaps.sorted_by(gap => gap.count(is_in => not is_in))
  var draft = Draft { pattern: Pattern.new(count, dependencies), open }
  while draft.open.first() is some(gap) {
    invariant draft.pattern.used.size == count and draft.pattern.dependencies == dependencies
    invariant are_permitted(draft.open, count, dependencies)
    invariant every each in gaps { draft.open.has(each) or shows(draft.pattern.rows, each) }
    decreases draft.open.size

    draft = draft.best_showing(gap, partner_count(gaps.size))
  }

  draft.pattern
}

// Trying a partner takes time for each row, and there's a row for each gap, so a large table gets
// fewer.
fn partner_count(gap_count: Size) -> Size {
  claim result >= 1

  if gap_count <= 64 { 32 } else if gap_count <= 256 { 4 } else { 1 }
}

// Whether `after` is `before` with more rows, and has only closed gaps that it shows.
spec fn extends(after: Draft, before: Draft) -> Bool {
  after.pattern.dependencies == before.pattern.dependencies
    and after.pattern.used.size == before.pattern.used.size
    and (every row in before.pattern.rows { after.pattern.rows.has(row) })
    and after.open.size <= before.open.size
    and (every gap in after.open { before.open.has(gap) })
    and every gap in before.open { after.open.has(gap) or shows(after.pattern.rows, gap) }
}

spec fn Draft.can_show(self, gap: FieldSet) -> Bool {
  @open.has(gap) and gap.size == @pattern.used.size and all_permit(@pattern.dependencies, gap)
}

fn Draft.best_showing(self, gap: FieldSet, partners: Size) -> Draft {
  proved require @can_show(gap) and partners >= 1
  claim extends(result, self) and result.open.size < @open.size

  options = @pattern.rows.first_items(partners).map(partner => @showing(gap, partner))
  options.min_by(option => (option.open.size, option.pattern.used.sum()))
    else panic("a pattern has at least one row")
}

fn Draft.showing(self, gap: FieldSet, partner: Row) -> Draft {
  proved require @can_show(gap) and @pattern.rows.has(partner)
  claim extends(result, self) and result.open.size < @open.size

  @with_row(thrifty_row(@pattern, partner, gap))
}

fn Draft.with_row(self, row: Row) -> Draft {
  proved require @pattern.admits(row)
  claim extends(result, self) and result.pattern.rows.has(row)
  claim every other in @pattern.rows {
    if @open.has(agreement(row, other)) { result.open.size < @open.size }
  }

  shown = Set.of(@pattern.rows.map(other => agreed_fields(row, other)))
  var pattern = @pattern
  pattern.push(row)
  Draft { pattern, open: @open.filter(gap => not shown.has(gap)) }
}

// Returns a row that agrees with `partner` on just `gap`, and has as few new values as it can find.
fn thrifty_row(pattern: Pattern, partner: Row, gap: FieldSet) -> Row {
  proved require pattern.rows.has(partner)
  proved require gap.size == pattern.used.size and all_permit(pattern.dependencies, gap)
  claim pattern.admits(result) and agreement(result, partner) == gap

  var row = pattern.fresh_row(partner, gap)
  for field, fresh in pattern.used {
    invariant pattern.admits(row) and agreement(row, partner) == gap

    if row[field] != fresh { continue }

    // An old value brings with it the values that it determines.
    implied = closure(pattern.dependencies, [field], row.size)
    for value in 0..min(fresh, max_trades) {
      invariant pattern.admits(row) and agreement(row, partner) == gap

      donor = pattern.rows.first_where(other => other[field] == value) else continue
      traded = List.filled_by(row.size, at => if implied[at] { donor[at] } else { row[at] })
      if agreed_fields(traded, partner) == gap and pattern.can_take(traded) {
        row = traded
        break
      }
    }
  }

  row
}
