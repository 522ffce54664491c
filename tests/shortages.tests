// Compares the package's shortages with a search of every table that the samples could make.
import armstrong { Design, Rule, Shortage }
import ./fixtures { ample_design }
import ./model { Drawn, field, rule, rule_of }

const names: List<Text> = ["a", "b", "c"]

fn rules_over_three() -> List<Rule> {
  model.every_rule().filter(
    each => names.has(each.determines)
      and not each.given.has(each.determines)
      and each.given.all(name => names.has(name))
  )
}

// Tries each way to add some of `unused` to `rows` that keeps the true rules and breaks the false.
fn can_complete(
  rows: [List<Text>],
  unused: [List<Text>],
  true_rules: [Rule],
  false_rules: [Rule],
) -> Bool {
  if false_rules.all(each => not model.holds(each, rows)) { return true }
  usable = unused.filter(
    row => rows.all(other => true_rules.all(each => not model.breaks(each, row, other)))
  )
  if false_rules.any(each => model.holds(each, rows + usable)) { return false }
  for at, row in usable {
    if can_complete(rows + [row], usable[at + 1..], true_rules, false_rules) { return true }
  }

  false
}

test "with three fields, a shortage is only reported if no table exists" {
  set_time_limit(120s)
  all_rules = rules_over_three()
  var theories = Set<List<Rule>>()
  for bits in 0..1 << all_rules.size {
    var declared = List<Rule>()
    for at, each in all_rules {
      if ((bits >> at) & 1) == 1 { declared.push(each) }
    }

    theories.add(all_rules.filter(each => model.follows(each, declared)))
  }

  expect theories.size == 61
  for true_rules in theories {
    false_rules = all_rules.filter(each => not true_rules.has(each))
    for counts in 0..64 {
      fields = [
        field("a", 1 + counts % 4),
        field("b", 1 + counts / 4 % 4),
        field("c", 1 + counts / 16),
      ]
      rows: List<List<Text>> = fields[0].samples.flat_map(
        a => fields[1].samples.flat_map(b => fields[2].samples.map(c => [a, b, c]))
      )

      // The samples are interchangeable, so any table could start with the first row.
      if can_complete(rows[..1], rows[1..], true_rules, false_rules) {
        _ = Design.new(fields, true_rules)
      } else {
        expect Design.new(fields, true_rules) fails :too_few_samples(_)
      }
    }
  }
}

test "a field with two values can be part of a key, if the others have values to spare" {
  rules = [rule("a b", "c"), rule("a b", "d"), rule("a c", "b"), rule("a e", "b"), rule("c", "e")]
  var fields = model.ample_fields()
  expect Set.of(Design.new(fields, rules).rows.map(row => row[0])).size > 2

  fields[0] = field("a", 2)
  rows = Design.new(fields, rules).rows
  expect model.every_rule().all(asked => model.holds(asked, rows) == model.follows(asked, rules))
}

test "a shortage asks for no more than the nearest table needs" {
  // The first table for these has more than two values in `a`, as the test above shows.
  rules = [rule("a b", "c"), rule("a b", "d"), rule("a c", "b"), rule("a e", "b"), rule("c", "e")]
  var fields = model.ample_fields()
  fields[0] = field("a", 1)
  expect Design.new(fields, rules) fails :too_few_samples([
    Shortage { field: "a", has: 1, needs: 2 },
  ])
}

test "one sample, and another for each pair to review that differs there, is enough" (
  drawn: [Drawn],
) {
  rules = drawn.map(each => rule_of(each))
  examples = ample_design(rules).unreviewed()
  fields =
    model.names.map(name => field(name, 1 + examples.count(each => not each.shared.has(name))))
  expect Design.new(fields, rules).rows.size <= 1 + examples.size
}

test "two fields of yes or no aren't asked for a third value" {
  fields = [field("room", 40), field("teacher", 40), field("is_morning", 2), field("is_lab", 2)]
  design = Design.new(fields, [
    rule("room is_morning", "is_lab"),
    rule("teacher is_morning", "room"),
    rule("room is_lab", "teacher"),
  ])
  expect design.counterexample(rule("is_morning is_lab", "room")) is not none
}

// Of nine fields, the first four have only two samples, and the last is constant.
type AnyField = Int where 0 <= it < 9

type ScarceField = Int where 0 <= it < 4

type PlentifulField = Int where 4 <= it < 8

test "two samples are enough for any fields that determine nothing without a plentiful one" (
  drawn: [(ScarceField, PlentifulField, AnyField); 6],
) {
  rules = [rule("", "f8"), rule("f0 f1", "f8"), rule("f0 f1", "f1")]
    + drawn.map(((scarce, plentiful, target)) => rule("f{scarce} f{plentiful}", "f{target}"))
  gap_count = Design.new(List.filled_by(9, at => field("f{at}", 100)), rules).unreviewed().size
  counts = List.filled(4, 2) + List.filled(4, 2 * gap_count + 1) + [1]
  design = Design.new(List.filled_by(9, at => field("f{at}", counts[at])), rules)
  expect design.unreviewed().size == gap_count
}
