// Times narrowings on sixty suspects. Tests run on a simulated clock, so this is a script.
import armstrong { Answer, Design, Rule }
import random
import ./wide { pair_that_differs, wide_design }

// The suspects come first, and the last field is the one that's blamed.
const count = 60
const width = count + 1

fn arrow(given: Int, target: Int) -> Rule { Rule { given: ["f{given}"], determines: "f{target}" } }

data Timing { whole: Duration, slowest: Duration }

fn timed(title: Str, take design: Design, answer: Answer) -> Timing {
  start = Clock.monotonic()
  var step = design.narrow(pair_that_differs(width, at => at == count), "f{count}")
  var slowest = Clock.monotonic() - start
  while step is :question(question) {
    before = Clock.monotonic()
    step = design.answer(question, answer)
    slowest = max(slowest, Clock.monotonic() - before)
  }

  whole = Clock.monotonic() - start
  Console.print("{title}: {whole} in all, and {slowest} for the slowest step")
  Timing { whole, slowest }
}

fn main() -> u8 {
  var halves = wide_design(width, [])
  for each in 0..count / 2 {
    halves.approve(pair_that_differs(width, at => at / 2 == each or at == count))
  }

  var real = wide_design(width, []), rng = random.new(1)
  for _ in 0..3000 {
    real.approve(pair_that_differs(width, _ => rng.below(2) == 0))
  }

  fields = List.filled_by(count, at => at)
  chain = fields[1..].map(at => arrow(at, at - 1))
  keys = fields.flat_map(given => fields.map(target => arrow(given, target)))

  // Each field determines all the earlier ones, but only the next of the later ones.
  ladder = fields.flat_map(given => fields.first_items(given + 2).map(at => arrow(given, at)))

  halves_timing = timed("thirty pairs, of which either will do", halves, :still_wrong)
  timings = [
    halves_timing,
    timed("3,000 approvals", real, :fine),
    timed("a chain", wide_design(width, chain), :still_wrong),
    timed("a ring", wide_design(width, chain + [arrow(0, count - 1)]), :fine),
    timed("sixty keys, by 3,600 rules", wide_design(width, keys), :fine),
    timed("a ladder of 1,889 rules", wide_design(width, ladder), :fine),
  ]

  // These take tens of milliseconds at most, and the rest is room for a slow or busy machine.
  if halves_timing.whole < 1s and timings.all(timing => timing.slowest < 500ms) { 0 } else { 1 }
}
