// A refusal has to name what's at fault, so each of these has something blameless on either side.
import armstrong { Design, Field, Pair, Problem }
import ./fixtures { ample_design }
import ./model { Drawn, field, pair, rule, rule_of }

test "a rule is refused for an approved pair that it forbids" {
  var design = ample_design([])
  pairs: List<Pair> = [
    pair("1 1 1 1 1", "2 2 1 1 1"),
    pair("1 1 1 1 1", "1 2 1 1 1"),
    pair("1 1 1 1 1", "1 1 2 1 1"),
  ]

  for each in pairs { design.approve(each) }
  expect design.adopt(rule("a", "b")) fails :forbids_approved(pair("1 1 1 1 1", "1 2 1 1 1"))
}

test "a pair is refused for a declared rule that it breaks" {
  var design = ample_design([rule("a", "b"), rule("c", "d"), rule("a", "e")])
  broken = pair("1 1 1 1 1", "2 2 1 2 2")
  expect design.approve(broken) fails :already_forbidden(rule("c", "d"))
  expect design.object_to(broken) fails :already_forbidden(rule("c", "d"))
}

test "an unknown field is named, wherever it comes" {
  stray = each(rule("a z b", "c"), rule("a b", "z"))
  expect ample_design([rule("a", "b"), stray, rule("b", "c")]) fails :unknown_field("z")

  var design = ample_design([])
  expect design.adopt(stray) fails :unknown_field("z")
  expect design.counterexample(stray) fails :unknown_field("z")
}

test "the name that's repeated is the one that's reported" {
  fields = "a b c b d".words().map(name => field(name, 2))
  expect Design.new(fields, []) fails :duplicate_field("b")
}

fn sentence(problem: Problem) -> Text { "{problem}" }

test sentence {
  :duplicate_field("room")              => `two fields are named "room"`
  :unknown_field("floor")               => `no field is named "floor"`
  :wrong_width(1)                       => "each row has to have 1 value"
  :already_forbidden(rule("a b", "c"))  => "the pair already breaks the rule a, b -> c"
  :forbids_approved(pair("1 2", "1 3")) => "the rule forbids the approved pair (1, 2) and (1, 3)"
  :cannot_forbid([])                    => "no rule can forbid two rows that are the same"
  :already_same("room")                 => "the rows already have the same room"
  :out_of_date                          => "the design has changed since the question was asked, so start again"
}

test "a refused objection lists each pair in its way" {
  expect sentence(:cannot_forbid([pair("1", "2"), pair("3", "4")]))
    == "no rule can forbid the pair and still allow these approved ones: (1) and (2); (3) and (4)"
}

test "a refused narrowing names the blamed field, and lists each pair in its way" {
  expect sentence(:cannot_blame("a", [pair("1", "2"), pair("3", "4")]))
    == "no rule for a can forbid the pair and still allow these approved ones: "
      + "(1) and (2); (3) and (4)"
}

test "an unknown spelling is quoted, so that what's wrong with it shows" {
  expect sentence(:unknown_value("building", "Nroth "))
    == `building has no sample or approved value "Nroth "`
  expect sentence(:unknown_value("building", "Nroth\u{a0}"))
    == `building has no sample or approved value "Nroth\u{a0}"`
}

test "a refused correction names the pair and the rule that it would break" {
  expect sentence(:would_break(rule("a", "b"), pair("1 2", "3 4")))
    == "with one spelling for both, (1, 2) and (3, 4) would break the rule a -> b"
}

test "a refused correction names the rule that it would hide" {
  expect sentence(:would_hide(rule("a", "b")))
    == "with one spelling for both, the table would obey a -> b, though the rules don't say so"
}

fn refusal_of(fields: [Field], rules: [armstrong.Rule]) -> Text? {
  _ = Design.new(fields, rules) catch e { return "{e}" }
  none
}

const caveat = " (for the tables that were tried; another may need fewer)"

test "a shortage doesn't state as fact what another order of the fields disproves" {
  fields = "e d c b a".words().map(name => Field { name, samples: ["yes", "no"], is_closed: true })
  rules = [rule("c d", "a"), rule("a e", "b")]
  expect refusal_of(fields.reversed(), rules) is none
  expect refusal_of(fields, rules) == "d needs 3 sample values but has 2{caveat}"

  scant = [Field { name: "room", samples: ["A1"] }, Field { name: "building", samples: ["North"] }]
  expect refusal_of(scant, [rule("room", "building")])
    == "room needs 3 sample values but has 1; building needs 2 sample values but has 1{caveat}"
}

type SampleCount = Int where 0 <= it <= 3

test "every shortage gives its counts, and then says once what they're true of" (
  drawn: [Drawn],
  counts: [SampleCount; 5],
) {
  fields = List.filled_by(5, at => field(model.names[at], counts[at]))
  _ = Design.new(fields, drawn.map(each => rule_of(each))) catch e {
    :too_few_samples(lacking) = e else panic("the rules' fields are known")
    printed = "{e}"
    expect printed.ends_with(caveat) and printed.count(caveat) == 1
    expect lacking.all(each => printed.contains("{each.field} needs {each.needs} sample"))
    return
  }
}
