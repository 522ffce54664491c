// A timetable's designer has declared that a room is in one building, and forgotten that it can
// only hold one course at a time. The table shows it.
import armstrong { Answer, Design, Field, Question, Rule }

// These two stand in for the person who looks at two rows.
fn looks_wrong(shared: [Text]) -> Bool {
  shared.has("room") and shared.has("slot") and not shared.has("course")
}

fn answer_to(question: Question) -> Answer {
  if looks_wrong(question.shared) { :still_wrong } else { :fine }
}

fn main() {
  fields = [
    Field { name: "room", samples: ["A1", "A2", "B1", "B2"] },
    Field { name: "building", samples: ["North", "South", "East"] },
    Field { name: "slot", samples: ["Mon 9:00", "Tue 14:00", "Fri 11:00"] },
    Field { name: "course", samples: ["Algebra", "Biology"] },
  ]

  var design = Design.new(fields, [Rule { given: ["room"], determines: "building" }])
  Console.print("{design}")

  while design.unreviewed().first() is some(example) {
    (first, second) = example.positions
    seen = "Rows {first} and {second} have the same {example.shared.join(", ")}."
    if not looks_wrong(example.shared) {
      Console.print("{seen} That's fine.")
      design.approve(example.pair)
      continue
    }

    Console.print("{seen} That's wrong! They should have the same course.")
    var step = design.narrow(example.pair, "course")
    while step is :question(question) {
      answer = answer_to(question)
      Console.print("  {question}\n  Answer: {answer.name.replace("_", " ")}")
      step = design.answer(question, answer)
    }

    if step is :finished(rule) {
      design.adopt(rule)
      Console.print("Adopting {rule} gives this table:\n\n{design}")
    }
  }

  Console.print("\nNothing is left to review. The rules are:")
  for rule in design.rules { Console.print("  {rule}") }
}
