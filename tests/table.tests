import armstrong { Design, Shortage }
import ./fixtures { ample_design, three_rooms }
import ./model { Drawn, field, rule, rule_of }

test "a building has two rooms, but no room is in two buildings" {
  expect three_rooms().rows == [["101", "North"], ["102", "North"], ["201", "South"]]
}

test "a rule holds exactly when it follows" (drawn: [Drawn]) {
  rules = drawn.map(each => rule_of(each))
  design = ample_design(rules)
  for asked in model.every_rule() {
    expect model.holds(asked, design.rows) == model.follows(asked, rules)
  }
}

test "rules that say the same give the same table, however they're written" (drawn: [Drawn]) {
  // Only a few rules are declared, so that there are many gaps to put in order.
  rules = drawn.first_items(4).map(each => rule_of(each))
  rows = ample_design(rules).rows
  implied = model.every_rule().filter(each => model.follows(each, rules))
  for same in [rules.reversed(), implied, implied.reversed() + rules] {
    expect ample_design(same).rows == rows
  }
}

test "every shortage is reported at once" {
  expect Design.new(
    [field("room", 2), field("building", 1)],
    [rule("room", "building")],
  ) fails :too_few_samples([
    Shortage { field: "room", has: 2, needs: 3 },
    Shortage { field: "building", has: 1, needs: 2 },
  ])
}

test "a constant field needs one sample" {
  expect Design.new([field("a", 1)], [rule("", "a")]).rows == [["a0"]]
  expect Design.new([field("a", 0)], [rule("", "a")]) fails :too_few_samples([
    Shortage { field: "a", has: 0, needs: 1 },
  ])
}

type Count = Int where 0 <= it <= 5

test "supplying what a shortage asks for, or more, is enough" (
  drawn: [Drawn],
  counts: [Count; 5],
  extra: [Count; 5],
) {
  rules = drawn.map(each => rule_of(each))
  var fields = List.filled_by(5, at => field(model.names[at], counts[at]))
  _ = Design.new(fields, rules) catch :too_few_samples(shortages) {
    expect not shortages.is_empty()
    for shortage in shortages {
      at = model.names.find(shortage.field) else panic("a shortage names a field")
      expect shortage.has == counts[at] and shortage.has < shortage.needs
      fields[at] = field(shortage.field, shortage.needs)
    }
  }

  _ = Design.new(fields, rules)
  _ = Design.new(
    List.filled_by(5, at => field(fields[at].name, fields[at].samples.size + extra[at])),
    rules,
  )
}

test "names have to be distinct, and rules have to use them" {
  expect Design.new([field("a", 2), field("b", 2), field("a", 2)], []) fails :duplicate_field("a")
  expect Design.new([field("a", 2)], [rule("a", "A")]) fails :unknown_field("A")
  expect Design.new([field("a", 2)], [rule("a z", "a")]) fails :unknown_field("z")
}

test "no fields make one empty row" { expect Design.new([], []).rows == [[]] }
