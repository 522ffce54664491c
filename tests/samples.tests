import armstrong { Design, Field, Shortage }
import ./fixtures { design_of, rooms }
import ./model { Drawn, rule, rule_of }

test "a repeated sample counts once" {
  expect Design.new([Field { name: "a", samples: ["x", "x"] }], []) fails :too_few_samples([
    Shortage { field: "a", has: 1, needs: 2 },
  ])
  expect Design.new([Field { name: "a", samples: ["x", "x", ""] }], []).rows == [["x"], [""]]
}

test "each column uses its samples in the order given" (drawn: [Drawn]) {
  fields = model.ample_fields().map(each => Field { ..each, samples: each.samples.reversed() })
  rows = Design.new(fields, drawn.map(each => rule_of(each))).rows
  for at, each in fields {
    used = Set.of(rows.map(row => row[at])).keys()
    expect used == each.samples[..used.size]
  }
}

test "new samples are used after the old ones, in the order given" {
  var design = design_of("room building", [], 2)
  design.add_samples("room", ["porch", "room1", "attic", "porch"])
  design.add_samples("room", ["cellar", "attic"])
  expect design.samples[0] == ["room0", "room1", "porch", "attic", "cellar"]

  design.adopt(rule("room", "building"))
  expect design.rows.map(row => row[0]) == ["room0", "room1", "porch"]
}

test "after a correction, the old spelling is a new sample, and the new one isn't" {
  var design = rooms()
  design.correct("room", "B2", "C7")
  design.add_samples("room", ["C7", "B2", "A1"])
  expect design.samples[0] == ["A1", "A2", "B1", "C7", "B2"] and design.rows == rooms().rows
}

test "samples have to be for a field that exists" {
  var design = design_of("room building", [], 2)
  expect design.add_samples("floor", ["1"]) fails :unknown_field("floor")
}
