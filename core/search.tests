import ./gaps as gap_finder
import ./plan as plans

type Position = Int where 0 <= it < 5

type Attempt = Int where 0 <= it < 70

fn pattern_for(count: Size, dependencies: [Dependency], attempt: Size = 0) -> Pattern {
  require dependencies.all(each => each.target < count and each.given.all(field => field < count))

  found = gap_finder.find(count, dependencies)
  build(count, dependencies, found, plans.for_attempt(attempt, count, found.size))
}

test "one dependency takes three rows" {
  built = pattern_for(2, [Dependency { given: [0], target: 1 }])
  expect built.rows == [[0, 0], [1, 0], [2, 1]]
  expect built.used == [3, 2]
}

test "a pattern obeys its dependencies and shows each gap" (
  drawn: [(List<Position>, Position)],
  attempt: Attempt,
) {
  dependencies =
    drawn.map(((given, target)) => Dependency { given: given.map(field => Size(field)), target })
  rows = pattern_for(5, dependencies, attempt).rows
  agreements = rows.flat_map(a => rows.map(b => List.filled_by(5, field => a[field] == b[field])))

  for same in agreements {
    expect dependencies.all(each => same[each.target] or each.given.any(field => not same[field]))
  }

  gaps = gap_finder.find(5, dependencies)
  expect gaps.all(gap => agreements.has(gap))
  expect Set.of(rows).size == rows.size
  expect rows.size <= 2 * gaps.size + 1
  expect pattern_for(5, dependencies).rows.size <= gaps.size + 1
}

test "rows other than the first can show a gap, which saves a row and three values" {
  built = pattern_for(3, [Dependency { given: [0, 1], target: 2 }])
  expect built.rows.size == 4 and built.used == [2, 2, 2]
}

test "a field that determines nothing needs only two values" (drawn: [(List<Position>, Position)]) {
  dependencies = drawn.map(((given, target)) => Dependency {
    given: given.filter(field => field != 4).map(field => Size(field)),
    target,
  })

  expect pattern_for(5, dependencies).used[4] <= 2
}
