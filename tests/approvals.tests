import ./fixtures { design_of, first_question, question_in, rooms, rule_in }
import ./model { pair, rule }

test "a pair is approved once, whichever row comes first" {
  var design = design_of("room building", [], 2)
  design.approve(pair("101 North", "102 North"))
  design.approve(pair("102 North", "101 North"))
  expect design.approved == [pair("101 North", "102 North")]
}

test "approvals are kept in order, and only the one that's withdrawn goes" {
  var design = design_of("room building", [], 2)
  pairs = List.filled_by(20, at => pair("101 North", "{at} North"))
  for each in pairs + pairs { design.approve(each) }
  expect design.approved == pairs

  expect not design.withdraw(pair("101 North", "101 North"))
  expect design.withdraw(pairs[7])
  expect design.approved == pairs[..7] + pairs[8..]
}

test "a pair that couldn't exist can't be approved" {
  var design = design_of("room building", [rule("", "building")], 2)
  expect design.approve(pair("101 North", "102 South")) fails :already_forbidden(
    rule("", "building")
  )
  expect design.approve(pair("101 North", each("102", "102 North 3"))) fails :wrong_width(2)
  expect design.approved.is_empty()
}

test "a pair that an answer approved is the same pair with its rows the other way" {
  var design = rooms()
  second = question_in(design.answer(first_question(design), :fine))
  flipped = pair("A2 North 80 Mon", "A1 North 30 Mon")
  design.approve(flipped)
  expect design.approved == [pair("A1 North 30 Mon", "A2 North 80 Mon")]
  expect rule_in(design.answer(second, :still_wrong)) == rule("room", "seats")
  expect design.withdraw(flipped) and design.approved.is_empty()
}

test "a row with itself is approved once, and settles nothing" {
  var design = rooms()
  twice = design.example(2, 2) else panic("the table has five rows")
  expect twice.shared == ["room", "building", "seats", "day"]

  design.approve(twice.pair)
  design.approve(twice.pair)
  expect design.approved == [twice.pair] and design.unreviewed() == rooms().unreviewed()
  expect design.object_to(twice.pair) fails :cannot_forbid([])

  expect not design.withdraw(pair("A1 North 80", "A1 North 80"))
  expect design.approved == [twice.pair]
}
