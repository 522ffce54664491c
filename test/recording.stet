// Checks that recording a pair or a value costs no more in a design that holds many than in a new
// one. Tests run on a simulated clock, so this is a script.
import armstrong { Design, Field, Pair, Rule }

// Every way to give a design data.
type Call = new_pair | same_pair | flipped_pair | new_value | same_value

const batch = 500

fn two_rooms(first: Int, second: Int) -> Pair {
  Pair { first: ["R{first}", "North"], second: ["R{second}", "North"] }
}

// Each of the other calls that change a design comes after the data, since any could slow the next.
fn design_holding(count: Size) -> Design {
  fields = [
    Field { name: "room", samples: List.filled_by(count, at => "R{at}") },
    Field { name: "building", samples: ["North", "Suoth"] },
  ]

  var design = Design.new(fields, [])
  for at in 0..count { design.approve(two_rooms(0, at)) }
  _ = design.withdraw(two_rooms(0, 0))
  design.correct("building", "Suoth", "South")
  design.adopt(Rule { given: ["room"], determines: "building" })
  design
}

// Returns the time for the quickest of five batches, since a busy machine can hold up any one.
fn timed(take design: Design, call: Call) -> Duration {
  last = design.samples[0].size - 1
  var quickest = 1h
  for round in 0..5 {
    start = Clock.monotonic()
    for at in round * batch..(round + 1) * batch {
      match call {
        :new_pair => design.approve(two_rooms(1, at))
        :same_pair => design.approve(two_rooms(0, last))
        :flipped_pair => design.approve(two_rooms(last, 0))
        :new_value => design.add_samples("room", ["S{at}"])
        :same_value => design.add_samples("room", ["R{last}"])
      }
    }

    quickest = min(quickest, Clock.monotonic() - start)
  }

  quickest
}

fn main() -> u8 {
  small = design_holding(3)
  large = design_holding(30_000)
  var is_steady = true
  for call in Call.all {
    (few, many) = (timed(copy small, call), timed(copy large, call))
    Console.print("{batch} of {call.name}: {few} after 3, and {many} after 30,000")

    // They're about the same, but a call that looked through the data would be 100 times slower.
    if many > few * 10 { is_steady = false }
  }

  if is_steady { 0 } else { 1 }
}
