import armstrong { Design }
import ./model { Drawn, field, pair, possible_pair, rule, rule_of }

test "an approval settles the pairs that share the same fields, whatever their values" {
  var design = Design.new([field("room", 3), field("building", 2)], [rule("room", "building")])
  expect design.unreviewed().map(example => example.shared) == [["building"], []]
  design.approve(pair("101 North", "102 North"))
  expect design.unreviewed().map(example => example.positions) == [(0, 2)]
  design.approve(pair("101 North", "201 South"))
  expect design.unreviewed().is_empty()
}

test "the unreviewed pairs break every rule that could be missing, with none to spare" (
  drawn: [Drawn],
  approvals: [[Bool; 5]],
) {
  // Only a few rules are declared, so that many different pairs are possible.
  rules = drawn.first_items(3).map(each => rule_of(each))
  var design = Design.new(model.ample_fields(), rules)
  for flags in approvals { design.approve(possible_pair(flags, rules)) }
  missing = model.every_rule().filter(
    each => not model.follows(each, rules)
      and design.approved.all(kept => not model.breaks(each, kept.first, kept.second))
  )

  pairs = design.unreviewed().map(example => example.pair)
  expect missing.all(each => pairs.any(listed => model.breaks(each, listed.first, listed.second)))

  // Each pair is the only one to break one of them, so none could be left out.
  for listed in pairs {
    expect missing.any(
      each => pairs.filter(other => model.breaks(each, other.first, other.second)) == [listed]
    )
  }
}

// This designer knows some rules but declares none, and only judges pairs and proposals.
test "reviewing pairs recovers every forgotten rule" (drawn: [Drawn], is_bold: Bool) {
  truth = drawn.map(each => rule_of(each))
  var design = Design.new(model.ample_fields(), [])
  while design.unreviewed().first() is some(example) {
    if truth.any(each => model.breaks(each, example.pair.first, example.pair.second)) {
      true_ones = design.object_to(example.pair)
        .filter(each => (is_bold or each.is_cautious) and model.follows(each.rule, truth))
      design.adopt(true_ones[true_ones.size - 1].rule)
    } else {
      design.approve(example.pair)
    }
  }

  for asked in model.every_rule() {
    expect model.holds(asked, design.rows) == model.follows(asked, truth)
  }
}
