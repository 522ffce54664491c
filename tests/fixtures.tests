// The designs that several files of tests start from, and short ways to read them.
import armstrong { Design, Field, Pair, Question, Rule, Step }
import ./model { field, pair, rule }

// README.md's design. With the usual buildings, its rows are:
//   0  A1  North  30  Mon
//   1  A2  North  30  Mon
//   2  A1  North  80  Mon
//   3  A1  North  30  Tue
//   4  B1  South  30  Mon
pub fn rooms(buildings: Str = "North South") -> Design {
  fields = [
    Field { name: "room", samples: ["A1", "A2", "B1", "B2"] },
    Field { name: "building", samples: buildings.words().map(word => copy word) },
    Field { name: "seats", samples: ["30", "80"] },
    Field { name: "day", samples: ["Mon", "Tue"] },
  ]

  Design.new(fields, [rule("room", "building")])
}

// Rows 0 and 2 of `rooms()`.
pub fn two_sizes() -> Pair { pair("A1 North 30 Mon", "A1 North 80 Mon") }

// Has just a room and its building. The first two rooms are in North, and the third is in South.
pub fn three_rooms(samples: List<Text> = ["101", "102", "201"]) -> Design {
  fields = [
    Field { name: "room", samples },
    Field { name: "building", samples: ["North", "South"] },
  ]
  Design.new(fields, [rule("room", "building")])
}

// Each field's samples are its name and a number, from 0 up.
pub fn design_of(names: Str, rules: [Rule], sample_count: Size = 9) -> Design {
  Design.new(names.words().map(name => field(name, sample_count)), rules)
}

// Has the model's five fields, with samples enough for any rules.
pub fn ample_design(rules: [Rule]) -> Design { Design.new(model.ample_fields(), rules) }

pub fn lines_of(design: Design) -> List<Text> { design.rows.map(row => row.join(" ")) }

pub fn are_alike(a: Design, b: Design) -> Bool {
  (a.names, a.samples, a.closed, a.rules, a.rows, a.approved)
    == (b.names, b.samples, b.closed, b.rules, b.rows, b.approved)
}

pub fn question_in(step: Step) -> Question {
  :question(question) = step else panic("there's another question")
  question
}

pub fn rule_in(step: Step) -> Rule? {
  if step is :finished(found) { found } else { none }
}

// Starts to narrow rows 0 and 2 of `rooms`, blaming seats.
pub fn first_question(design: Design) -> Question {
  example = design.example(0, 2) else panic("the table has five rows")
  question_in(design.narrow(example.pair, "seats"))
}
