type Position = Int where 0 <= it < 5

type Count = Int where 1 <= it <= 5

// Each is two given fields and a target.
type Drawn = List<(Position, Position, Position)> where it.size <= 12

const letters: List<Text> = ["a", "b", "c", "d", "e"]

test "the first table that fits is used, or else the nearest one's shortage is reported" (
  drawn: Drawn,
  counts: [Count; 5],
) {
  dependencies = drawn.map(((x, y, target)) => Dependency { given: [x, y], target })
  samples = List.filled_by(5, field => List.filled_by(counts[field], value => "{value}"))
  wanted = gaps.find(5, dependencies)

  // With the numbers as samples, each attempt's pattern is its table.
  tables = List.filled_by(plan.attempt_count(5, wanted.size), attempt => {
    pattern = search.build(5, dependencies, wanted, plan.for_attempt(attempt, 5, wanted.size))
    pattern.rows.map(row => row.map(value => "{value}"))
  })

  shortfalls = tables.map(
    rows => List
      .filled_by(5, at => Shortage {
        field: letters[at],
        has: counts[at],
        needs: Set.of(rows.map(row => row[at])).size,
      })
      .filter(each => each.has < each.needs)
  )

  rows = build(letters, samples, [], dependencies) catch :too_few_samples(lacking) {
    expect shortfalls.has(lacking) and not lacking.is_empty()
    expect shortfalls.map(each => missing_count(each)).min() == missing_count(lacking)
    return
  }

  expect tables.find(rows) == shortfalls.find([])
}

fn missing_count(lacking: [Shortage]) -> Int { lacking.sum(each => each.needs - each.has) }
