// A refusal has to name what's at fault, so each of these has something blameless on either side.
import armstrong { Design, Pair }
import ./fixtures { ample_design }
import ./model { field, pair, rule }

test "a rule is refused for an approved pair that it forbids" {
  var design = ample_design([])
  pairs: List<Pair> = [
    pair("1 1 1 1 1", "2 2 1 1 1"),
    pair("1 1 1 1 1", "1 2 1 1 1"),
    pair("1 1 1 1 1", "1 1 2 1 1"),
  ]

  for each in pairs { design.approve(each) }
  expect design.adopt(rule("a", "b")) fails :forbids_approved(pair("1 1 1 1 1", "1 2 1 1 1"))
}

test "a pair is refused for a declared rule that it breaks" {
  var design = ample_design([rule("a", "b"), rule("c", "d"), rule("a", "e")])
  broken = pair("1 1 1 1 1", "2 2 1 2 2")
  expect design.approve(broken) fails :already_forbidden(rule("c", "d"))
  expect design.object_to(broken) fails :already_forbidden(rule("c", "d"))
}

test "an unknown field is named, wherever it comes" {
  stray = each(rule("a z b", "c"), rule("a b", "z"))
  expect ample_design([rule("a", "b"), stray, rule("b", "c")]) fails :unknown_field("z")

  var design = ample_design([])
  expect design.adopt(stray) fails :unknown_field("z")
  expect design.counterexample(stray) fails :unknown_field("z")
}

test "the name that's repeated is the one that's reported" {
  fields = "a b c b d".words().map(name => field(name, 2))
  expect Design.new(fields, []) fails :duplicate_field("b")
}
