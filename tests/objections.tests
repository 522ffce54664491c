import armstrong { Design, Field, Limit, Pair, Proposal, Rule }
import ./fixtures { ample_design, design_of }
import ./model { Drawn, forbids, pair, possible_pair, rule, rule_of }

// A cautious proposal is marked with a star.
fn proposed(design: Design, rejected: Pair, limit: Limit = 100) -> List<Text> {
  design.object_to(rejected, limit)
    .map(each => "{each.rule}{if each.is_cautious { " *" } else { "" }}")
}

test "the cautious rule leaves out a field that the others determine" {
  design = design_of("room building seats", [rule("room", "building")])
  expect proposed(design, pair("101 North 30", "101 North 80"))
    == ["room -> seats *", "building -> seats"]
}

test "approvals rule out the bolder rules" {
  var design = design_of("room slot day course", [])
  rejected = pair("101 9am Mon Art", "101 9am Mon Law")
  expect proposed(design, rejected)
    == ["room, slot, day -> course *", "room -> course", "slot -> course", "day -> course"]

  design.approve(pair("101 9am Mon Art", "102 9am Mon Law"))
  design.approve(pair("101 9am Mon Art", "101 2pm Tue Law"))
  expect proposed(design, rejected)
    == ["room, slot, day -> course *", "room, slot -> course", "room, day -> course"]
}

test "the limit counts only the bold rules" {
  design = Design.new("a b c d".words().map(name => Field { name, samples: ["x", "y"] }), [])
  rejected = pair("x x x x", "x x y y")
  all: List<Text> = ["a, b -> c *", "a, b -> d *", "a -> c", "b -> c", "a -> d", "b -> d"]
  expect proposed(design, rejected, 0) == all[..2]
  expect proposed(design, rejected, 3) == all[..5]
  expect proposed(design, rejected, each(4, 5, Int.max_value())) == all
  expect design.object_to(rejected) == design.object_to(rejected, 4)
}

test "a cautious rule that's also among the shortest takes no bold rule's place" {
  design = design_of("room building seats", [rule("room", "building")])
  expect proposed(design, pair("101 North 30", "101 North 80"), 1)
    == ["room -> seats *", "building -> seats"]
}

test "a short rule for a later field comes before a long one for an earlier" {
  var design = design_of("a b c d e", [])
  design.approve(pair("1 1 1 1 1", "2 1 1 2 1"))
  design.approve(pair("1 1 1 1 1", "1 2 2 2 1"))
  expect proposed(design, pair("1 1 1 1 1", "1 1 1 2 2"), 4)[2..]
    == ["a -> e", "b -> e", "c -> e", "a, b -> d"]
}

test "rows with nothing in common can only be forbidden by making a field constant" {
  expect proposed(design_of("a b", []), pair("1 1", "2 2"))
    == ["(nothing) -> a *", "(nothing) -> b *"]
  expect proposed(design_of("a b", [rule("", "a")]), pair("1 1", "1 2")) == ["(nothing) -> b *"]
}

test "approved pairs that shield a pair between them are named" {
  var design = design_of("a b c", [])
  shields: List<Pair> = [pair("1 1 1", "1 1 2"), pair("1 1 1", "1 2 1")]
  for each in shields + [pair("1 1 1", "2 1 1"), pair("1 1 1", "1 1 1")] { design.approve(each) }
  expect design.object_to(pair("7 7 7", "7 8 8")) fails :cannot_forbid(shields)
  expect design.object_to(pair("7 7 7", "7 7 7")) fails :cannot_forbid([])
  expect design.object_to(pair("7 7 7", "7 8 8"), each(0, 1)) fails :cannot_forbid(shields)
}

test "a pair that couldn't exist needs no objection" {
  design = design_of("a b", [rule("a", "b")])
  expect design.object_to(pair("1 1", "1 2")) fails :already_forbidden(rule("a", "b"))
  expect design.object_to(pair("1 1", "1")) fails :wrong_width(2)
  expect design.object_to(pair("1 1", "1 2"), 0) fails :already_forbidden(rule("a", "b"))
  expect design.object_to(pair("1 1", "1"), 0) fails :wrong_width(2)
}

fn without(whole: Rule, dropped: Str) -> Rule {
  Rule { ..whole, given: whole.given.filter(name => name != dropped) }
}

test "proposals agree with trying every rule" (
  drawn: [Drawn],
  approvals: [[Bool; 5]],
  objection: [Bool; 5],
) {
  // Only a few rules are declared, so that many different pairs are possible.
  rules = drawn.first_items(3).map(each => rule_of(each))
  var design = ample_design(rules)
  for flags in approvals { design.approve(possible_pair(flags, rules)) }
  rejected = possible_pair(objection, rules)
  remedies = model.every_rule().filter(
    each => forbids(each, rejected) and design.approved.all(kept => not forbids(each, kept))
  )

  if remedies.is_empty() {
    expect design.object_to(rejected) fails :cannot_forbid(_)
    return
  }

  found = design.object_to(rejected)
  expect found.all(each => remedies.has(each.rule))
  expect Set.of(found.map(each => each.rule)).size == found.size
  for remedy in remedies {
    rivals = found.filter(each => each.rule.determines == remedy.determines)

    // Whichever remedy is the true one, the cautious proposal is true too.
    expect rivals.count(each => each.is_cautious and model.follows(each.rule, rules + [remedy]))
      == 1

    // Some proposal is at least as bold, unless the remedy makes its field constant.
    expect rivals.any(each => model.follows(remedy, rules + [each.rule]))
      or model.follows(rule("", remedy.determines), rules + [remedy])
  }

  // The cautious rules come first, and then the shortest.
  expect found.map(each => if each.is_cautious { 0 } else { each.rule.given.size }).is_sorted()

  // Ties go by position, and the names are in the alphabet's order. A limit only cuts the list
  // short.
  bold = found.filter(each => not each.is_cautious).map(each => each.rule)
  expect bold.map(each => (each.given.size, each.determines, each.given)).is_sorted()
  expect bold.all(each => each.given.is_sorted())
  for limit in 0..=bold.size + 1 {
    expect design.object_to(rejected, limit) == found.first_items(found.size - bold.size + limit)
  }

  // The bold rules are the other remedies that use no constant field, and have no needless field.
  varying = model.shared(rejected.first, rejected.second)
    .filter(name => not model.follows(rule("", name), rules))
  usable =
    remedies.filter(each => each.given.size > 0 and each.given.all(name => varying.has(name)))
  for remedy in remedies {
    is_least =
      usable.has(remedy) and remedy.given.all(name => not usable.has(without(remedy, name)))
    expect found.has(Proposal { rule: remedy, is_cautious: false })
      == (is_least and not found.has(Proposal { rule: remedy, is_cautious: true }))
  }

  for proposal in found {
    expect proposal.rule.given.is_empty() == varying.is_empty()
    if proposal.is_cautious {
      for name in proposal.rule.given {
        expect not model.follows(Rule { ..without(proposal.rule, name), determines: name }, rules)
      }
    }

    var changed = copy design
    changed.adopt(proposal.rule)
    expect model.holds(proposal.rule, changed.rows)
  }
}
