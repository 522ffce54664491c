// A set is drawn as the fields that it lacks, since sets that lack few have the longest choices.
type Position = Int where 0 <= it < 8

type Lacking = List<Position> where it.size <= 4

fn escapes_all(given: [Size], sets: [FieldSet]) -> Bool {
  not given.is_empty() and sets.all(same => given.any(field => not same[field]))
}

test "the choices are the first that trying every one finds" (
  drawn: [(Position, Lacking)],
  left_out: Position,
) {
  sets =
    drawn.map(((one, more)) => List.filled_by(8, field => field != one and not more.has(field)))
  fields: List<Size> = [0, 1, 2, 4, 5, 6, 7]
  var subsets: List<List<Size>> = [[]]
  for field in fields { subsets.append(subsets.map(subset => subset + [field])) }

  least = subsets.filter(
    given => escapes_all(given, sets)
      and not given.any(spare => escapes_all(given.filter(field => field != spare), sets))
  )

  ordered = least.sorted().sorted_by(given => given.size)
  expect smallest_escapes(fields, sets, [], Int.max_value()) == ordered

  except = ordered.get(left_out) else []
  others = ordered.filter(given => given != except)
  for limit in 0..=ordered.size {
    expect smallest_escapes(fields, sets, except, limit) == others.first_items(limit)
  }
}
