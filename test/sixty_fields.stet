// Times narrowings on sixty suspects. Tests run on a simulated clock, so this is a script.
import armstrong { Answer, Design, Field, Pair, Rule }
import random

const count = 60

fn arrow(given: Int, target: Int) -> Rule { Rule { given: ["f{given}"], determines: "f{target}" } }

// The last field is the one that's blamed.
fn design_of(rules: [Rule]) -> Design {
  samples = List.filled_by(2000, at => "value {at}")
  Design.new(List.filled_by(count + 1, at => Field { name: "f{at}", samples }), rules)
}

fn pair_that_differs(differs: fn(Size) -> Bool) -> Pair {
  Pair {
    first: List.filled_by(count + 1, _ => "value 0"),
    second: List.filled_by(count + 1, at => if differs(at) { "value 1" } else { "value 0" }),
  }
}

data Timing { whole: Duration, slowest: Duration }

fn timed(title: Str, take design: Design, answer: Answer) -> Timing {
  start = Clock.monotonic()
  var step = design.narrow(pair_that_differs(at => at == count), "f{count}")
  var slowest = Clock.monotonic() - start
  while step is :question(question) {
    before = Clock.monotonic()
    step = design.answer(question, answer)
    slowest = max(slowest, Clock.monotonic() - before)
  }

  whole = Clock.monotonic() - start
  Console.print("{title}: {whole} in all, and {slowest} for the slowest step")
  Timing { whole, slowest }
}

fn main() -> u8 {
  var halves = design_of([])
  for each in 0..count / 2 {
    halves.approve(pair_that_differs(at => at / 2 == each or at == count))
  }

  var real = design_of([]), rng = random.new(1)
  for _ in 0..3000 { real.approve(pair_that_differs(_ => rng.below(2) == 0)) }

  fields = List.filled_by(count, at => at)
  chain = fields[1..].map(at => arrow(at, at - 1))
  keys = fields.flat_map(given => fields.map(target => arrow(given, target)))

  // Each field determines all the earlier ones, but only the next of the later ones.
  ladder = fields.flat_map(given => fields.first_items(given + 2).map(at => arrow(given, at)))

  halves_timing = timed("case 8", halves, :still_wrong)
  timings = [
    halves_timing,
    timed("3,000 approvals", real, :fine),
    timed("a chain", design_of(chain), :still_wrong),
    timed("a ring", design_of(chain + [arrow(0, count - 1)]), :fine),
    timed("sixty keys, by 3,600 rules", design_of(keys), :fine),
    timed("a ladder of 1,889 rules", design_of(ladder), :fine),
  ]

  // These take tens of milliseconds at most, and the rest is room for a slow or busy machine.
  if halves_timing.whole < 1s and timings.all(timing => timing.slowest < 500ms) { 0 } else { 1 }
}
