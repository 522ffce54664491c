import armstrong { Answer, Design, Field, Pair, Rule }
import ./fixtures { first_question, question_in, rooms, rule_in, two_sizes }
import ./model { pair, rule }

test "a question has its rows, the fields that they share, and the suspect being tried" {
  question = question_in(rooms().narrow(two_sizes(), "seats"))
  expect question.pair == pair("A1 North 30 Mon", "A2 North 80 Mon")
  expect question.shared == ["building", "day"]
  expect question.suspect == "room" and question.blamed == "seats"
}

test "rows that share nothing make the blamed field constant, with no question" {
  step = rooms().narrow(pair("A1 North 30 Mon", "B1 South 80 Tue"), "seats")
  expect rule_in(step) == rule("", "seats")
}

test "a blame is refused for just the approvals in its way" {
  var design = rooms()
  sizes = pair("B1 South 30 Mon", "B1 South 80 Mon")
  days = pair("B2 South 30 Mon", "B2 South 30 Tue")
  design.approve(sizes)
  design.approve(days)

  wrong = pair("A1 North 30 Mon", "A1 North 80 Tue")
  expect design.narrow(wrong, "seats") fails :cannot_blame("seats", [sizes])
  expect design.narrow(wrong, "day") fails :cannot_blame("day", [days])
  expect design.narrow(wrong, "room") fails :already_same("room")
  expect design.narrow(wrong, "floor") fails :unknown_field("floor")
}

test "a pair that's impossible is refused, whatever is blamed" {
  blamed = each("room", "building", "seats", "day", "floor")
  expect rooms()
    .narrow(pair("A1 North 30 Mon", "A1 South 80 Mon"), blamed) fails :already_forbidden(
      rule("room", "building")
    )
  expect rooms().narrow(pair("A1 North 30 Mon", "A1 South 80"), blamed) fails :wrong_width(4)
}

// Gives the answers in turn, and returns each question's second row and then the finished rule.
fn transcript(edit design: Design, wrong: Pair, blamed: Text, answers: [Answer]) -> List<Text> {
  var lines = List<Text>(), step = design.narrow(wrong, blamed)
  for answer in answers {
    question = question_in(step)
    expect question.pair.first == wrong.first and question.rejected == wrong
    lines.push("{question.suspect}: {question.pair.second.join(" ")}")
    step = design.answer(question, answer)
  }

  lines + ["{rule_in(step) else panic("every question has been answered")}"]
}

test "two questions find that the room determines the seats" {
  var design = rooms()
  expect transcript(edit design, two_sizes(), "seats", [:fine, :still_wrong])
    == ["room: A2 North 80 Mon", "day: A1 North 80 Tue", "room -> seats"]
  expect design.approved == [pair("A1 North 30 Mon", "A2 North 80 Mon")]
  expect design.rules == rooms().rules and design.rows == rooms().rows
}

test "an earlier approval saves a question" {
  var design = rooms()
  design.approve(pair("B1 South 30 Tue", "B2 South 80 Tue"))
  expect transcript(edit design, two_sizes(), "seats", [:still_wrong])
    == ["day: A1 North 80 Tue", "room -> seats"]
}

test "a pair with values of my own is narrowed until no suspect is kept" {
  var design = rooms()
  wrong = pair("Z9 East 5 Sun", "Z9 East 7 Sat")
  expect transcript(edit design, wrong, "seats", [:still_wrong, :still_wrong])
    == ["room: A1 East 7 Sat", "building: A1 North 7 Sat", "(nothing) -> seats"]
}

// Each field's samples are its initial and a number, as in z1 to z6.
fn lettered(names: Str, rules: [Rule]) -> Design {
  fields = names.words()
    .map(name => Field { name, samples: List.filled_by(6, at => "{name[..1]}{at + 1}") })

  Design.new(fields, rules)
}

test "a chain is tried from its head" {
  var design = lettered("zip buyer order city", [rule("order", "buyer"), rule("buyer", "zip")])
  wrong = pair("z1 b1 o1 c1", "z1 b1 o1 c2")
  expect transcript(edit design, wrong, "city", [:still_wrong, :still_wrong, :may_differ])
    == ["order: z1 b1 o2 c2", "buyer: z1 b2 o2 c2", "zip: z2 b2 o2 c2", "zip -> city"]
  expect design.approved.is_empty()
}

test "of two keys, only the first is tried" {
  rules = [rule("person", "login"), rule("login", "person"), rule("person", "dept")]
  var design = lettered("person login dept manager", rules)
  wrong = pair("p1 l1 d1 m1", "p1 l1 d1 m2")
  expect transcript(edit design, wrong, "manager", [:may_differ])
    == ["person: p2 l2 d1 m2", "person -> manager"]
  expect transcript(edit design, wrong, "manager", [:still_wrong, :fine])
    == ["person: p2 l2 d1 m2", "dept: p2 l2 d2 m2", "dept -> manager"]
}

test "a narrowing meets no shortage, though adopting its rule may" {
  var design = Design.new([model.field("a", 2), model.field("b", 2)], [])
  expect transcript(edit design, pair("a0 b0", "a0 b1"), "b", [:fine]) == ["a: a1 b1", "a -> b"]
  expect design.adopt(rule("a", "b")) fails :too_few_samples(_)
}

test "after an approval or an adoption, any answer is out of date" {
  var design = rooms()
  question = question_in(design.narrow(two_sizes(), "seats"))
  if each(true, false) {
    design.approve(pair("B1 South 30 Mon", "B1 South 80 Tue"))
  } else {
    design.adopt(each(rule("room", "day"), rule("room", "building")))
  }

  before = copy design.approved
  expect design.answer(question, each(Answer.all)) fails :out_of_date
  expect design.approved == before
}

test "after more samples, the narrowing goes on" {
  var design = rooms()
  first = question_in(design.narrow(two_sizes(), "seats"))
  design.add_samples("room", ["C1"])
  second = question_in(design.answer(first, :fine))
  expect second.pair == pair("A1 North 30 Mon", "A1 North 80 Tue")
  expect rule_in(design.answer(second, :still_wrong)) == rule("room", "seats")
}

test "an answer is out of date for a design whose fields are in another order" {
  question = question_in(lettered("a b c", []).narrow(pair("1 1 1", "1 1 2"), "c"))
  var other = lettered(each("b a c", "a b", "a b c d"), [])
  expect other.answer(question, each(Answer.all)) fails :out_of_date
}

test "it's the approvals that count, and not how many there are or how they came to be" {
  var design = rooms()
  design.approve(pair("B1 South 30 Mon", "B1 South 30 Tue"))
  design.approve(pair("B1 South 30 Mon", "B2 South 30 Mon"))
  question = question_in(design.narrow(two_sizes(), "seats"))

  expect design.withdraw(pair("B1 South 30 Mon", "B1 South 30 Tue"))
  expect design.answer(question, :may_differ) fails :out_of_date

  design.approve(pair("B2 South 30 Mon", "B2 South 30 Tue"))
  expect design.answer(question, :may_differ) fails :out_of_date

  expect design.withdraw(pair("B2 South 30 Mon", "B2 South 30 Tue"))
  design.approve(pair("B1 South 30 Tue", "B1 South 30 Mon"))
  expect question_in(design.answer(question, :may_differ)).suspect == "day"
}

test "two narrowings go on side by side, until one approves a pair" {
  var design = rooms()
  seats = question_in(design.narrow(two_sizes(), "seats"))
  day = question_in(design.narrow(pair("A1 North 30 Mon", "A1 North 30 Tue"), "day"))
  later_seats = question_in(design.answer(seats, :may_differ))
  later_day = question_in(design.answer(day, :fine))
  expect design.answer(later_seats, :still_wrong) fails :out_of_date
  expect rule_in(design.answer(later_day, :still_wrong)) == rule("room", "day")
}

test "a copy of a design is left as it was, and goes on with the same question" {
  var design = rooms()
  var kept = copy design
  question = first_question(design)
  _ = design.answer(question, :fine)
  design.adopt(rule("room", "seats"))
  expect kept.rows == rooms().rows and kept.rows.size == 5
  expect kept.rules == [rule("room", "building")] and kept.approved.is_empty()

  expect question_in(kept.answer(question, :fine)).suspect == "day"
  expect kept.approved == [pair("A1 North 30 Mon", "A2 North 80 Mon")]
}

test "a question can be answered again, until the answer is fine" {
  var design = rooms()
  question = question_in(design.narrow(two_sizes(), "seats"))
  expect question_in(design.answer(question, :still_wrong)).suspect == "building"
  expect question_in(design.answer(question, :fine)).suspect == "day"
  expect design.answer(question, :still_wrong) fails :out_of_date
}

// Returns the fields in which two rows have to agree, if they agree in `given`.
fn implied_by(given: [Text], rules: [Rule]) -> Set<Text> {
  var known = Set.of(given)
  for _ in rules {
    for each in rules {
      if each.given.all(name => known.has(name)) { known.add(each.determines) }
    }
  }

  known
}

test "three narrowings recover three forgotten rules on twelve fields" {
  names = "order date customer cname city zip product pname price qty line paid"
  declared: List<Rule> = [
    rule("order", "date"),
    rule("order", "customer"),
    rule("customer", "cname"),
    rule("customer", "zip"),
    rule("product", "pname"),
    rule("order line", "product"),
    rule("order line", "qty"),
  ]

  forgotten: List<Rule> = [rule("zip", "city"), rule("product", "price"), rule("order", "paid")]
  truth = declared + forgotten
  var design = Design.new(names.words().map(name => model.field(name, 300)), declared)
  while design.unreviewed().first() is some(example) {
    due = implied_by(example.shared, truth)
    blamed = design.names.first_where(name => due.has(name) and not example.shared.has(name)) else {
      design.approve(example.pair)
      continue
    }

    var step = design.narrow(example.pair, blamed)
    while step is :question(question) {
      implied = implied_by(question.shared, truth)
      answer: Answer = if implied.has(blamed) {
        :still_wrong
      } else if implied.size == question.shared.size {
        :fine
      } else {
        :may_differ
      }

      step = design.answer(question, answer)
    }

    design.adopt(rule_in(step) else panic("there are no more questions"))
  }

  expect design.rules.size == truth.size and Set.of(design.rules) == Set.of(truth)
}
