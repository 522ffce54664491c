// Builds a pattern that shows every gap, with few rows and few values.
//
// Each gap that no two rows show yet gets a new row, which agrees on just that gap with a partner
// among the earlier rows. The new row starts out with new values, which is always safe, and then
// trades them for old ones wherever that breaks no dependency.
import random
import ./dependency { Dependency, all_permit, closure, is_about }
import ./gaps { are_permitted, count_without }
import ./pattern { Pattern, Row, shows }
import ./plan { Plan }
import ./sets { FieldSet, agreed_fields, agreement }

// How many of a field's old values are tried in a new row. This only bounds the search for savings.
const max_trades = 16

// A pattern, and the gaps that it has yet to show.
type Draft { pattern: Pattern, unshown: List<FieldSet> }

pub fn build(count: Size, dependencies: [Dependency], gaps: [FieldSet], plan: Plan) -> Pattern {
  proved require every dependency in dependencies { is_about(dependency, count) }
  proved require are_permitted(gaps, count, dependencies) and plan.is_for(count)
  claim result.used.size == count and result.dependencies == dependencies
  claim every gap in gaps { shows(result.rows, gap) }

  // Unless fields are spared, a gap costs at most a row, and a value in each field that it lacks.
  claim if plan.spared.is_empty() {
    result.rows.size <= 1 + gaps.size
      and every field, used in result.used { used <= 1 + count_without(gaps, field) }
  }

  // Rows that are nearly alike go first, since they often show the smaller gaps between them.
  var unshown = gaps.sorted_by(gap => gap.count(is_in => not is_in))
  var rng = random.new(plan.seed else 0)
  if plan.seed is not none { rng.shuffle(edit unshown) }

  var draft = Draft { pattern: Pattern.new(count, dependencies), unshown }
  while draft.unshown.first() is some(gap) {
    invariant draft.pattern.used.size == count and draft.pattern.dependencies == dependencies
    invariant are_permitted(draft.unshown, count, dependencies)
    invariant every each in gaps { draft.unshown.has(each) or shows(draft.pattern.rows, each) }
    invariant if plan.spared.is_empty() {
      draft.most_rows() <= 1 + gaps.size
        and every field in 0..count { draft.most_values(field) <= 1 + count_without(gaps, field) }
    }

    decreases draft.unshown.size

    var partners = copy draft.pattern.rows
    if plan.seed is not none { rng.shuffle(edit partners) }
    draft = draft.best_showing(gap, partners.first_items(plan.partners), plan)
  }

  draft.pattern
}

// Whether `after` is `before` with more rows, and has only crossed off gaps that it shows.
spec fn extends(after: Draft, before: Draft) -> Bool {
  after.pattern.dependencies == before.pattern.dependencies
    and after.pattern.used.size == before.pattern.used.size
    and (every row in before.pattern.rows { after.pattern.rows.has(row) })
    and after.unshown.size <= before.unshown.size
    and (every gap in after.unshown { before.unshown.has(gap) })
    and every gap in before.unshown { after.unshown.has(gap) or shows(after.pattern.rows, gap) }
}

// The most that a draft could come to, if each of its unshown gaps took a fresh row.
spec fn Draft.most_rows(self) -> Int { @pattern.rows.size + @unshown.size }

spec fn Draft.most_values(self, field: Int) -> Int {
  (@pattern.used.get(field) else 0) + count_without(@unshown, field)
}

spec fn costs_no_more(after: Draft, before: Draft) -> Bool {
  after.most_rows() <= before.most_rows() and every field in 0..before.pattern.used.size {
    after.most_values(field) <= before.most_values(field)
  }
}

spec fn Draft.can_show(self, gap: FieldSet) -> Bool {
  @unshown.has(gap) and gap.size == @pattern.used.size and all_permit(@pattern.dependencies, gap)
}

fn Draft.best_showing(self, gap: FieldSet, partners: [Row], plan: Plan) -> Draft {
  proved require plan.is_for(gap.size) and @can_show(gap)
  proved require partners.size > 0 and every partner in partners { @pattern.rows.has(partner) }
  claim extends(result, self) and result.unshown.size < @unshown.size
  claim if plan.spared.is_empty() { costs_no_more(result, self) }

  var options = partners.map(partner => @showing(gap, partner, plan))
  if not plan.spared.is_empty() and @showing_apart(gap, partners[0], plan) is some(option) {
    options.push(option)
  }

  options.min_by(option => option.cost(plan)) else panic("there's an option for each partner")
}

fn Draft.cost(self, plan: Plan) -> (i128, Int, Int, i128) {
  proved require plan.is_for(@pattern.used.size)

  (
    plan.spared.sum(field => i128(@pattern.used[field])),
    @pattern.rows.size,
    @unshown.size,
    @pattern.used.sum(count => i128(count)),
  )
}

fn Draft.showing(self, gap: FieldSet, partner: Row, plan: Plan) -> Draft {
  proved require plan.is_for(gap.size) and @can_show(gap) and @pattern.rows.has(partner)
  claim extends(result, self) and result.unshown.size < @unshown.size
  claim costs_no_more(result, self)

  @with_row(thrifty_row(@pattern, partner, gap, plan.traded))
}

// Shows a gap with two new rows. The first has nothing in common with `opposite` but the constant
// fields, and that can leave the second free to reuse a value that no earlier partner would allow.
fn Draft.showing_apart(self, gap: FieldSet, opposite: Row, plan: Plan) -> Draft? {
  proved require plan.is_for(gap.size) and @can_show(gap) and @pattern.rows.has(opposite)
  claim if result is some(after) { extends(after, self) and after.unshown.size < @unshown.size }

  constant = closure(@pattern.dependencies, [], gap.size)
  partner = thrifty_row(@pattern, opposite, constant, plan.traded)
  if @pattern.rows.has(partner) { return none }
  between = @with_row(partner)
  if between.unshown.has(gap) { between.showing(gap, partner, plan) } else { between }
}

fn Draft.with_row(self, row: Row) -> Draft {
  proved require @pattern.admits(row)
  claim extends(result, self) and result.pattern.rows.has(row)
  claim every gap in @unshown {
    result.unshown.has(gap) or result.unshown.size < @unshown.size
  }

  claim every other in @pattern.rows {
    if @unshown.has(agreement(row, other)) { result.unshown.size < @unshown.size }
  }

  claim every other in @pattern.rows {
    if @unshown.has(agreement(row, other)) { costs_no_more(result, self) }
  }

  shown = Set.of(@pattern.rows.map(other => agreed_fields(row, other)))
  var pattern = copy @pattern
  pattern.push(row)
  Draft { pattern, unshown: @unshown.filter(gap => not shown.has(gap)) }
}

// Returns a row that agrees with `partner` on just `gap`, and reuses what it can in `fields`.
fn thrifty_row(pattern: Pattern, partner: Row, gap: FieldSet, fields: [Size]) -> Row {
  proved require pattern.rows.has(partner) and every field in fields { field < gap.size }
  proved require gap.size == pattern.used.size and all_permit(pattern.dependencies, gap)
  claim pattern.admits(result) and agreement(result, partner) == gap

  var row = pattern.fresh_row(partner, gap)
  for field in fields {
    // The row is fit to use at every point, so the search may stop looking whenever it likes.
    invariant pattern.admits(row) and agreement(row, partner) == gap

    fresh = pattern.used[field]
    if row[field] != fresh { continue }

    // An old value brings with it the values that it determines.
    implied = closure(pattern.dependencies, [field], row.size)
    for value in 0..min(fresh, max_trades) {
      donor = pattern.rows.first_where(other => other[field] == value) else continue
      traded = List.filled_by(row.size, at => if implied[at] { donor[at] } else { row[at] })
      if agreed_fields(traded, partner) == gap and pattern.can_take(traded) {
        row = traded
        break
      }
    }
  }

  row
}
