// A timetable's designer has declared that a room is in one building, and forgotten that it can
// only hold one course at a time. The table shows it.
import armstrong { Design, Example, Field, Rule }

// This stands in for the person who looks at two rows.
fn looks_wrong(example: Example) -> Bool {
  example.shared.has("room") and example.shared.has("slot") and not example.shared.has("course")
}

fn main() {
  fields = [
    Field { name: "room", samples: ["A1", "A2", "B1", "B2"] },
    Field { name: "building", samples: ["North", "South", "East"] },
    Field { name: "slot", samples: ["Mon 9:00", "Tue 14:00", "Fri 11:00"] },
    Field { name: "course", samples: ["Algebra", "Biology"] },
  ]

  var design = Design.new(fields, [Rule { given: ["room"], determines: "building" }])
  Console.print("{design}")

  while design.unreviewed().first() is some(example) {
    (first, second) = example.positions
    question = "Rows {first} and {second} have the same {example.shared.join(", ")}."
    if not looks_wrong(example) {
      Console.print("{question} That's fine.")
      design.approve(example.pair)
      continue
    }

    Console.print("{question} That's wrong! These rules would forbid it:")
    proposals = design.object_to(example.pair)
    for proposal in proposals {
      Console.print("  {proposal.rule}{if proposal.is_cautious { " (cautious)" } else { "" }}")
    }

    design.adopt(proposals[0].rule)
    Console.print("Adopting {proposals[0].rule} gives this table:\n\n{design}")
  }

  Console.print("\nNothing is left to review. The rules are:")
  for rule in design.rules { Console.print("  {rule}") }
}
