import armstrong { Design, Shortage }
import ./fixtures { design_of }
import ./model { Drawn, field, pair, rule, rule_of }

test "adopting a rule rebuilds the table, once there are samples enough" {
  var design = design_of("room building", [], 2)
  before = design.rows
  expect design.adopt(rule("room", "building")) fails :too_few_samples([
    Shortage { field: "room", has: 2, needs: 3 },
  ])
  expect design.rules.is_empty() and design.rows == before

  design.add_samples("room", ["room0", "attic"])
  design.adopt(rule("room", "building"))
  expect design.rules == [rule("room", "building")]
  expect design.rows == [["room0", "building0"], ["room1", "building0"], ["attic", "building1"]]
}

test "each rule can be adopted once its shortage is supplied, and not with less" (drawn: [Drawn]) {
  var design = Design.new(model.names.map(name => field(name, 2)), [])
  for added in drawn.map(each => rule_of(each)) {
    design.adopt(added) catch :too_few_samples(lacking) {
      // If one value fewer would do, then another attempt was nearer.
      for each in lacking {
        expect each.has == design.samples[model.position_of(each.field)].size
        for at in each.has..each.needs {
          expect design.adopt(added) fails :too_few_samples(_)
          design.add_samples(each.field, ["{each.field}{at}"])
        }
      }

      design.adopt(added)
    }
  }

  expect design.rules == drawn.map(each => rule_of(each))
}

test "a rule that already follows is accepted, with no samples to spare" {
  fields = [field("a", 3), field("b", 2), field("c", 2), field("d", 2), field("e", 3)]
  var design = Design.new(fields, [
    rule("a d d", "e"),
    rule("b c c", "d"),
    rule("e e", "b"),
    rule("a a c", "c"),
  ])
  before = design.rows
  design.adopt(rule("d a", "b"))
  expect design.rows == before
}

test "new samples are used after the old ones, in the order given" {
  var design = design_of("room building", [], 2)
  design.add_samples("room", ["porch", "room1", "attic", "porch"])
  design.add_samples("room", ["cellar", "attic"])
  expect design.samples[0] == ["room0", "room1", "porch", "attic", "cellar"]

  design.adopt(rule("room", "building"))
  expect design.rows.map(row => row[0]) == ["room0", "room1", "porch"]
}

test "a rule can't forbid an approved pair until the approval is withdrawn" {
  var design = design_of("room building", [rule("building", "building")], 2)
  design.add_samples("room", ["attic"])
  design.approve(pair("101 North", "101 South"))
  expect design.adopt(rule("room", "building")) fails :forbids_approved(
    pair("101 North", "101 South")
  )

  expect design.withdraw(pair("101 South", "101 North"))
  expect not design.withdraw(pair("101 South", "101 North"))
  design.adopt(rule("room", "building"))
}

test "a pair is approved once, whichever row comes first" {
  var design = design_of("room building", [], 2)
  design.approve(pair("101 North", "102 North"))
  design.approve(pair("102 North", "101 North"))
  expect design.approved == [pair("101 North", "102 North")]
}

test "approvals are kept in order, and only the one that's withdrawn goes" {
  var design = design_of("room building", [], 2)
  pairs = List.filled_by(20, at => pair("101 North", "{at} North"))
  for each in pairs + pairs { design.approve(each) }
  expect design.approved == pairs

  expect not design.withdraw(pair("101 North", "101 North"))
  expect design.withdraw(pairs[7])
  expect design.approved == pairs[..7] + pairs[8..]
}

test "a pair that couldn't exist can't be approved" {
  var design = design_of("room building", [rule("", "building")], 2)
  expect design.approve(pair("101 North", "102 South")) fails :already_forbidden(
    rule("", "building")
  )
  expect design.approve(pair("101 North", each("102", "102 North 3"))) fails :wrong_width(2)
  expect design.approved.is_empty()
}

test "changes have to name fields that exist" {
  var design = design_of("room building", [], 2)
  expect design.adopt(rule("floor", "room")) fails :unknown_field("floor")
  expect design.add_samples("floor", ["1"]) fails :unknown_field("floor")
}
