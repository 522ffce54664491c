// Times corrections to a long table with many approvals. Tests run on a simulated clock, so this is
// a script.
import armstrong { Design, Field, Pair, Problem, Rule }

// Twelve pairs of fields that each determine f0 need thousands of rows.
fn long_design() -> Design {
  samples = List.filled_by(5000, at => "value {at}")
  fields = List.filled_by(25, at => Field { name: "f{at}", samples })
  rules =
    List.filled_by(12, at => Rule { given: ["f{2 * at + 1}", "f{2 * at + 2}"], determines: "f0" })

  var design = Design.new(fields, rules)
  for at in 0..3000 {
    design.approve(Pair { first: fields.map(_ => "value 0"), second: fields.map(_ => "own {at}") })
  }

  design
}

data Timing { took: Duration, refusal: Problem? }

fn timed(title: Str, take design: Design, name: Text, wrong: Text, right: Text) -> Timing {
  start = Clock.monotonic()
  var refusal: Problem? = none
  design.correct(name, wrong, right) catch e { refusal = e }
  took = Clock.monotonic() - start
  Console.print("{title}, in {design.rows.size} rows: {took}")
  Timing { took, refusal }
}

fn main() -> u8 {
  design = long_design()
  fresh = timed("a new spelling", design, "f0", "value 0", "North")
  sample = timed("an approved value to a sample", design, "f0", "own 7", "value 0")
  merge = timed("two of the table's values", design, "f0", "value 1", "value 0")

  // The first two take tens of milliseconds. The last looks at every pair of rows, for a few
  // seconds.
  are_quick = fresh.took < 1s and sample.took < 1s and merge.took < 30s
  are_right =
    fresh.refusal is none and sample.refusal is none and merge.refusal is some(:would_hide(_))
  if are_quick and are_right { 0 } else { 1 }
}
