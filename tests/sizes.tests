import armstrong { Design, Field, Proposal, Rule }
import random
import /test/wide { pair_that_differs, wide_design }
import ./model { rule }

// Each of `count` pairs of fields determines f0, which then has 2 ^ count gaps.
fn rival_pairs(count: Size) -> List<Rule> {
  List.filled_by(count, at => rule("f{2 * at + 1} f{2 * at + 2}", "f0"))
}

test "rules that later ones make redundant don't slow the search" {
  rules = rival_pairs(25) + List.filled_by(25, at => rule("f{2 * at + 1}", "f0"))
  expect wide_design(51, rules).unreviewed().size == 51
}

test "a hundred fields can have one key" {
  design = wide_design(100, List.filled_by(100, at => rule("f0", "f{at}")))
  expect design.rows.size == 101
  expect design.counterexample(rule("f0", "f99")) is none
  expect design.counterexample(rule("f99", "f0")) is not none
}

test "pairs are listed however far apart their rows are" {
  var design = wide_design(80, List.filled_by(80, at => rule("f0", "f{at}")))
  examples = design.unreviewed()
  expect examples.size == 80
  expect examples.any(example => example.positions.1 - example.positions.0 >= 70)

  for example in examples { design.approve(example.pair) }
  expect design.approved.size == 80 and design.unreviewed().is_empty()
}

test "hundreds of gaps fit in a few dozen rows" {
  design = wide_design(17, rival_pairs(8))
  expect design.unreviewed().size == 256 + 16 and design.rows.size <= 50
}

test "hundreds of approvals from real data don't stall an objection" {
  var design = wide_design(30, []), rng = random.new(1)
  for _ in 0..300 {
    design.approve(pair_that_differs(30, _ => rng.below(2) == 0))
  }

  rejected = pair_that_differs(30, at => at == 0)
  all = design.object_to(rejected, Int.max_value())
  expect all.size == 66_573
  expect design.object_to(rejected) == all[..101]
  expect design.object_to(rejected, 5_000) == all[..5_001]
}

// Any of forty fields but the first.
type Other = Int where 1 <= it < 40

// However many rules the first approvals allow, the last leave only one that's bold.
test "an objection with few proposals is quick, whatever was approved on the way" (
  seed: Int,
  drawn: [Other; 3],
) {
  needed = Set.of(drawn).keys().sorted()
  var design = wide_design(40, []), rng = random.new(seed)
  for _ in 0..100 {
    design.approve(pair_that_differs(40, at => at == 0 or at == drawn[0] or rng.below(2) == 0))
  }

  for other in needed {
    design.approve(pair_that_differs(40, at => at == 0 or at == other))
  }

  proposals = design.object_to(pair_that_differs(40, at => at == 0))
  expect proposals.filter(each => not each.is_cautious).map(each => each.rule)
    == [Rule { given: needed.map(at => "f{at}"), determines: "f0" }]
}

// The fields are a1, b1, a2, b2 and so on, and then z. A rule for z needs one of each pair.
fn either_of_each(count: Size) -> Design {
  names = List.filled_by(count, at => at + 1).flat_map(at => ["a{at}", "b{at}"]) + ["z"]
  var design = Design.new(names.map(name => Field { name, samples: ["x", "y"] }), [])
  for each in 0..count {
    design.approve(pair_that_differs(names.size, at => at / 2 == each or at / 2 == count))
  }

  design
}

test "of a million bold proposals, the first hundred are returned" {
  set_time_limit(120s)
  design = either_of_each(20)
  proposals = design.object_to(pair_that_differs(41, at => at == 40))
  expect proposals.size == 101
  expect proposals[0]
    == Proposal { rule: Rule { given: design.names[..40], determines: "z" }, is_cautious: true }

  // They count in binary, with a for 0 and b for 1.
  for rank, proposal in proposals[1..] {
    given =
      List.filled_by(20, at => "{if ((rank >> (19 - at)) & 1) == 0 { "a" } else { "b" }}{at + 1}")
    expect proposal == Proposal { rule: Rule { given, determines: "z" }, is_cautious: false }
  }
}

test "with a limit of 0, a trillion bold proposals take no time" {
  proposals = either_of_each(40).object_to(pair_that_differs(81, at => at == 80), 0)
  expect proposals.map(each => each.is_cautious) == [true]
}

test "thirty questions find one of a billion rules" {
  var design = either_of_each(30)
  var step = design.narrow(pair_that_differs(61, at => at == 60), "z")
  for at in 1..=30 {
    :question(question) = step else panic("there's a question for each a")
    expect question.suspect == "a{at}"
    step = design.answer(question, :still_wrong)
  }

  :finished(found) = step else panic("the approvals keep each b")
  expect found == Rule { given: List.filled_by(30, at => "b{at + 1}"), determines: "z" }
}

// A rule for `tangled` can take one field from each of thirty pairs, in a billion ways. A rule for
// `plain` takes any one of three keys, and those may do for `tangled` too. Every rule also needs
// the same few other fields. The fields come in any order.
test "an objection spends little on rules that are longer than those it returns" (
  seed: Int,
  needs: [Bool; 3],
  do_keys_untangle: Bool,
) {
  keys: List<Text> = ["k0", "k1", "k2"]
  needed = List.filled_by(3, at => at).filter(at => needs[at]).map(at => "n{at}")
  rivals = List.filled_by(30, at => ["a{at}", "b{at}"] + if do_keys_untangle { keys } else { [] })
  var names = Set.of(["tangled", "plain"] + keys + needed + rivals.join([])).keys()
  var rng = random.new(seed)
  rng.shuffle(edit names)

  var design = Design.new(names.map(name => Field { name, samples: ["x", "y"] }), [])
  differences = rivals.map(own => own + ["tangled"])
    + needed.map(name => [name, "tangled", "plain"])
    + [keys + ["plain"]]
  for differing in differences {
    design.approve(pair_that_differs(names.size, at => differing.has(names[at])))
  }

  targets = names.filter(name => name == "plain" or (name == "tangled" and do_keys_untangle))
  short = targets.flat_map(determines => names
    .filter(name => keys.has(name))
    .map(key => Rule { given: names.filter(name => name == key or needed.has(name)), determines }))

  rejected = pair_that_differs(names.size, at => names[at] is "tangled" | "plain")
  for limit in 1..=short.size {
    expect design.object_to(rejected, limit)[2..].map(each => each.rule) == short[..limit]
  }
}
