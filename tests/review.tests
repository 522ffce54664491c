import armstrong { Design }
import ./fixtures { ample_design }
import ./model { Drawn, field, forbids, pair, possible_pair, rule, rule_of }

test "an approval settles the pairs that share the same fields, whatever their values" {
  var design = Design.new([field("room", 3), field("building", 2)], [rule("room", "building")])
  expect design.unreviewed().map(example => example.shared) == [["building"], []]
  design.approve(pair("101 North", "102 North"))
  expect design.unreviewed().map(example => example.positions) == [(0, 2)]
  design.approve(pair("101 North", "201 South"))
  expect design.unreviewed().is_empty()
}

test "the unreviewed pairs break every rule that could be missing, and each is needed" (
  drawn: [Drawn],
  approvals: [[Bool; 5]],
) {
  // Only a few rules are declared, so that many different pairs are possible.
  rules = drawn.first_items(3).map(each => rule_of(each))
  var design = ample_design(rules)
  for flags in approvals { design.approve(possible_pair(flags, rules)) }
  missing = model.every_rule().filter(
    each => not model.follows(each, rules) and design.approved.all(kept => not forbids(each, kept))
  )

  pairs = design.unreviewed().map(example => example.pair)
  expect missing.all(each => pairs.any(listed => forbids(each, listed)))

  // Each pair is the only one to break one of them, so none could be left out.
  for listed in pairs {
    expect missing.any(each => pairs.filter(other => forbids(each, other)) == [listed])
  }
}

// This designer knows some rules but declares none, and only judges pairs and proposals.
test "reviewing pairs recovers every forgotten rule" (drawn: [Drawn], is_bold: Bool) {
  truth = drawn.map(each => rule_of(each))
  var design = ample_design([])
  while design.unreviewed().first() is some(example) {
    if truth.any(each => forbids(each, example.pair)) {
      true_ones = design.object_to(example.pair)
        .filter(each => (is_bold or each.is_cautious) and model.follows(each.rule, truth))
      design.adopt(true_ones[true_ones.size - 1].rule)
    } else {
      design.approve(example.pair)
    }
  }

  for asked in model.every_rule() {
    expect model.holds(asked, design.rows) == model.follows(asked, truth)
  }
}
