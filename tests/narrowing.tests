import armstrong { Design, Field, Pair, Question, Rule, Step }
import ./model { pair, rule }

fn rooms() -> Design {
  fields = [
    Field { name: "room", samples: ["A1", "A2", "B1", "B2"] },
    Field { name: "building", samples: ["North", "South"] },
    Field { name: "seats", samples: ["30", "80"] },
    Field { name: "day", samples: ["Mon", "Tue"] },
  ]

  Design.new(fields, [rule("room", "building")])
}

fn two_sizes() -> Pair { pair("A1 North 30 Mon", "A1 North 80 Mon") }

fn question_in(step: Step) -> Question {
  :question(question) = step else panic("there's another question")
  question
}

fn rule_in(step: Step) -> Rule? {
  if step is :finished(found) { found } else { none }
}

test "a question has its rows, the fields that they share, and the suspect being tried" {
  question = question_in(rooms().narrow(two_sizes(), "seats"))
  expect question.pair == pair("A1 North 30 Mon", "A2 North 80 Mon")
  expect question.shared == ["building", "day"]
  expect question.suspect == "room" and question.blamed == "seats"
}

test "rows that share nothing make the blamed field constant, with no question" {
  step = rooms().narrow(pair("A1 North 30 Mon", "B1 South 80 Tue"), "seats")
  expect rule_in(step) == rule("", "seats")
}

test "case 5: a blame is refused for just the approvals in its way" {
  var design = rooms()
  sizes = pair("B1 South 30 Mon", "B1 South 80 Mon")
  days = pair("B2 South 30 Mon", "B2 South 30 Tue")
  design.approve(sizes)
  design.approve(days)

  wrong = pair("A1 North 30 Mon", "A1 North 80 Tue")
  expect design.narrow(wrong, "seats") fails :cannot_blame("seats", [sizes])
  expect design.narrow(wrong, "day") fails :cannot_blame("day", [days])
  expect design.narrow(wrong, "room") fails :already_same("room")
  expect design.narrow(wrong, "floor") fails :unknown_field("floor")
}

test "case 5: a pair that's impossible is refused, whatever is blamed" {
  blamed = each("room", "building", "seats", "day", "floor")
  expect rooms()
    .narrow(pair("A1 North 30 Mon", "A1 South 80 Mon"), blamed) fails :already_forbidden(
      rule("room", "building")
    )
  expect rooms().narrow(pair("A1 North 30 Mon", "A1 South 80"), blamed) fails :wrong_width(4)
}
