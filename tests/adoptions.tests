import armstrong { Answer, Design, Field, Shortage }
import ./fixtures { are_alike, design_of, lines_of }
import ./model { Drawn, field, pair, rule, rule_of }

test "adopting a rule rebuilds the table, once there are samples enough" {
  var design = design_of("room building", [], 2)
  before = design.rows
  expect design.adopt(rule("room", "building")) fails :too_few_samples([
    Shortage { field: "room", has: 2, needs: 3 },
  ])
  expect design.rules.is_empty() and design.rows == before

  design.add_samples("room", ["room0", "attic"])
  design.adopt(rule("room", "building"))
  expect design.rules == [rule("room", "building")]
  expect design.rows == [["room0", "building0"], ["room1", "building0"], ["attic", "building1"]]
}

test "each rule can be adopted once its shortage is supplied, and not with less" (drawn: [Drawn]) {
  var design = Design.new(model.names.map(name => field(name, 2)), [])
  for added in drawn.map(each => rule_of(each)) {
    design.adopt(added) catch :too_few_samples(lacking) {
      // If one value fewer would do, then another attempt was nearer.
      for each in lacking {
        expect each.has == design.samples[model.position_of(each.field)].size
        for at in each.has..each.needs {
          expect design.adopt(added) fails :too_few_samples(_)
          design.add_samples(each.field, ["{each.field}{at}"])
        }
      }

      design.adopt(added)
    }
  }

  expect design.rules == drawn.map(each => rule_of(each))
}

test "a rule that already follows is accepted, with no samples to spare" {
  fields = [field("a", 3), field("b", 2), field("c", 2), field("d", 2), field("e", 3)]
  var design = Design.new(fields, [
    rule("a d d", "e"),
    rule("b c c", "d"),
    rule("e e", "b"),
    rule("a a c", "c"),
  ])
  before = design.rows
  design.adopt(rule("d a", "b"))
  expect design.rows == before
}

test "a rule can't forbid an approved pair until the approval is withdrawn" {
  var design = design_of("room building", [rule("building", "building")], 2)
  design.add_samples("room", ["attic"])
  design.approve(pair("101 North", "101 South"))
  expect design.adopt(rule("room", "building")) fails :forbids_approved(
    pair("101 North", "101 South")
  )

  expect design.withdraw(pair("101 South", "101 North"))
  expect not design.withdraw(pair("101 South", "101 North"))
  design.adopt(rule("room", "building"))
}

test "an adopted rule has to name fields that exist" {
  var design = design_of("room building", [], 2)
  expect design.adopt(rule("floor", "room")) fails :unknown_field("floor")
}

// Three of the table's b's become two, which is too few for any table that would be built now.
fn merged() -> Design {
  fields = [
    Field { name: "a", samples: ["a1", "a2", "a3"] },
    Field { name: "b", samples: ["b1", "b2", "b3"] },
    Field { name: "c", samples: ["c1", "c2"] },
    Field { name: "d", samples: ["d1", "d2", "d3", "d4"] },
  ]

  var design = Design.new(fields, [rule("a c", "b"), rule("a d", "c"), rule("a b", "d")])
  design.correct("b", "b3", "b2")
  design
}

test "after a merge, a rule that already follows is adopted, and the table stays" {
  var design = merged()
  :question(question) =
    design.narrow(pair("a1 b1 c1 d1", "a2 b1 c1 d3"), "d") else panic("b and c are suspects")
  added = each(rule("a c", "b"), rule("a b", "c"), rule("a", "a"))
  design.adopt(added)
  expect design.rules == merged().rules + [added]
  expect lines_of(design)
    == ["a1 b1 c1 d1", "a1 b2 c2 d2", "a2 b1 c1 d3", "a2 b2 c2 d2", "a3 b1 c2 d1", "a3 b2 c1 d3"]
  expect design.answer(question, each(Answer.all)) fails :out_of_date
}

test "after a merge, the table is still rebuilt if there are samples enough" {
  var design = merged()
  design.add_samples("b", ["b4"])
  design.adopt(rule("a c", "b"))
  expect design.rows.any(row => row[1] == "b4")
}

test "after a merge, a rule that doesn't follow still meets its shortage" {
  var design = merged()
  expect design.adopt(rule("b", "c")) fails :too_few_samples(_)
  expect are_alike(design, merged())
}

test "a table that stayed is rebuilt by the next adoption that has samples enough" {
  var design = merged()
  design.adopt(rule("a b", "c"))
  expect design.rows == merged().rows and design.unreviewed() == merged().unreviewed()
  expect lines_of(design)[5] == "a3 b2 c1 d3"

  design.add_samples("b", ["b4"])
  expect design.rows == merged().rows

  design.adopt(rule("a", "a"))
  expect design.rules.size == 5 and lines_of(design)[5] == "a3 b4 c1 d3"
  expect design.rows[..5] == merged().rows[..5]
}
