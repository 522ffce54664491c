import ./fixtures { design_of }
import ./model { pair, rule }

test "a pair is approved once, whichever row comes first" {
  var design = design_of("room building", [], 2)
  design.approve(pair("101 North", "102 North"))
  design.approve(pair("102 North", "101 North"))
  expect design.approved == [pair("101 North", "102 North")]
}

test "approvals are kept in order, and only the one that's withdrawn goes" {
  var design = design_of("room building", [], 2)
  pairs = List.filled_by(20, at => pair("101 North", "{at} North"))
  for each in pairs + pairs { design.approve(each) }
  expect design.approved == pairs

  expect not design.withdraw(pair("101 North", "101 North"))
  expect design.withdraw(pairs[7])
  expect design.approved == pairs[..7] + pairs[8..]
}

test "a pair that couldn't exist can't be approved" {
  var design = design_of("room building", [rule("", "building")], 2)
  expect design.approve(pair("101 North", "102 South")) fails :already_forbidden(
    rule("", "building")
  )
  expect design.approve(pair("101 North", each("102", "102 North 3"))) fails :wrong_width(2)
  expect design.approved.is_empty()
}
