// A set is drawn as the fields that it lacks, since sets that lack few have the longest choices.
// The targets are two further fields, and each set lacks one or both.
type Position = Int where 0 <= it < 8

type Lacking = List<Position> where it.size <= 4

type Lacked = first | second | both

fn escapes_all(given: [Size], sets: [FieldSet]) -> Bool {
  not given.is_empty() and sets.all(same => given.any(field => not same[field]))
}

test "the choices are the first that trying every one finds" (
  drawn: [(Position, Lacking, Lacked)],
  left_out: Position,
) {
  sets = drawn.map(
    ((one, more, lacked)) => List.filled_by(8, field => field != one and not more.has(field))
      + [lacked is :second, lacked is :first]
  )
  fields: List<Size> = [0, 1, 2, 4, 5, 6, 7]
  var subsets: List<List<Size>> = [[]]
  for field in fields { subsets.append(subsets.map(subset => subset + [field])) }

  targets: List<Size> = [8, 9]
  least = targets.flat_map(target => {
    own = sets.filter(same => not same[target])
    subsets.sorted()
      .filter(
        given => escapes_all(given, own)
          and not given.any(dropped => escapes_all(given.filter(field => field != dropped), own))
      )
      .map(given => Dependency { given, target })
  })

  ordered = least.sorted_by(found => found.given.size)
  expect shortest_permitting(fields, targets, sets, [], Int.max_value()) == ordered

  except = ordered.get(left_out)?.given else []
  others = ordered.filter(found => found.given != except)
  for limit in 0..=ordered.size {
    expect shortest_permitting(fields, targets, sets, except, limit) == others.first_items(limit)
  }
}
