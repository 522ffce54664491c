fn inquiry_into(count: Size) -> Inquiry {
  suspects: List<Size> = List.filled_by(count, field => field)
  Inquiry { blamed: count, standing: suspects, untried: suspects }
}

fn arrow(given: Size, target: Size) -> Dependency { Dependency { given: [given], target } }

test "a suspect that the others determine waits its turn" {
  declared = [arrow(2, 1), arrow(1, 0)]
  var inquiry = inquiry_into(3)
  for suspect in reverse 0..3 {
    expect inquiry.advance(declared, [], 4) == suspect
    if suspect == 0 { inquiry.keep(suspect) } else { inquiry.drop(suspect) }
  }

  expect inquiry.advance(declared, [], 4) is none
  expect inquiry.standing == [0]
}

test "an approved pair keeps a suspect only if it differs in the blamed field" {
  var inquiry = inquiry_into(2)
  expect inquiry.advance([], [[false, true, true]], 3) == 0
  expect inquiry.advance([], [[false, true, false]], 3) == 1
  expect inquiry.standing == [0, 1] and inquiry.untried == [1]
}

test "of suspects that determine each other, the last is dropped" {
  var inquiry = inquiry_into(2)
  expect inquiry.advance([arrow(0, 1), arrow(1, 0)], [], 3) == 0
  expect inquiry.standing == [0]
}

test "a suspect that alone determines more is dropped before a later one" {
  declared = [arrow(0, 1), arrow(0, 2), Dependency { given: [1, 2], target: 0 }]
  var inquiry = inquiry_into(3)
  expect inquiry.advance(declared, [], 4) == 1
  expect inquiry.standing == [1, 2]
}

test "a constant field is dropped without a question" {
  var inquiry = inquiry_into(1)
  expect inquiry.advance([Dependency { given: [], target: 0 }], [], 2) is none
  expect inquiry.standing.is_empty()
}
