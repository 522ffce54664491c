type Position = Int where 0 <= it < 5

// Writes a set of fields as letters, so that the first and third are "ac".
fn letters(set: [Bool]) -> Text {
  var text = ""
  for field, is_in in set {
    if is_in { text.push(u8('a' + field)) }
  }

  text
}

fn gaps_of(count: Size, dependencies: [Dependency]) -> List<Text> {
  find(count, dependencies).map(gap => letters(gap)).sorted()
}

test "with no dependencies, each field's gap is all the others" {
  expect gaps_of(3, []) == ["ab", "ac", "bc"]
}

test "a chain leaves only its tails" {
  chain = [Dependency { given: [0], target: 1 }, Dependency { given: [1], target: 2 }]
  expect gaps_of(3, chain) == ["", "bc", "c"]
}

test "a field that two others determine has a gap for each" {
  expect gaps_of(3, [Dependency { given: [0, 1], target: 2 }]) == ["a", "ac", "b", "bc"]
}

test "a constant field is in every gap, and has none" {
  expect gaps_of(2, [Dependency { given: [], target: 0 }]) == ["a"]
}

test "the gaps are those that trying every set finds" (drawn: [(List<Position>, Position)]) {
  dependencies =
    drawn.map(((given, target)) => Dependency { given: given.map(field => Size(field)), target })
  permitted = List
    .filled_by(32, bits => List.filled_by(5, field => ((bits >> field) & 1) == 1))
    .filter(
      set => dependencies.all(each => set[each.target] or each.given.any(field => not set[field]))
    )

  var expected = Set<Text>()
  for field in 0..5 {
    without = permitted.filter(set => not set[field]).map(set => letters(set))
    for set in without {
      if without.count(other => set.bytes.all(letter => other.has(letter))) == 1 {
        expected.add(set)
      }
    }
  }

  expect gaps_of(5, dependencies) == expected.keys().sorted()
}
