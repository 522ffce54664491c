import armstrong { Example, Pair }
import ./fixtures { ample_design, three_rooms }
import ./model { Drawn, rule, rule_of }

test "two rows show that the building doesn't determine the room" {
  expect three_rooms().counterexample(rule("building", "room")) == Example {
    positions: (0, 1),
    pair: Pair { first: ["101", "North"], second: ["102", "North"] },
    shared: ["building"],
  }

  expect three_rooms().counterexample(rule("room", "building")) is none
  expect three_rooms().counterexample(rule("room", "floor")) fails :unknown_field("floor")
}

test "a rule has a counterexample unless it follows" (drawn: [Drawn], question: Drawn) {
  rules = drawn.map(each => rule_of(each))
  asked = rule_of(question)
  design = ample_design(rules)
  found = design.counterexample(asked)
  expect (found is none) == model.follows(asked, rules)
  if found is some(example) {
    expect model.breaks(asked, design.rows[example.positions.0], design.rows[example.positions.1])
    expect example.shared.has(asked.determines) == false
    expect asked.given.all(name => example.shared.has(name))
  }
}

test "rows are picked by their positions" {
  expect three_rooms().example(2, 0)?.pair
    == Pair { first: ["201", "South"], second: ["101", "North"] }
  expect three_rooms().example(0, each(-1, 3)) is none
}

test "an example's shared fields are just those in which its rows agree" (drawn: [Drawn]) {
  design = ample_design(drawn.map(each => rule_of(each)))
  for first, a in design.rows {
    for second, b in design.rows {
      expect design.example(first, second) == Example {
        positions: (first, second),
        pair: Pair { first: a, second: b },
        shared: model.shared(a, b),
      }
    }
  }
}
