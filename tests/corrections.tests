import armstrong { Answer, Design, Field }
import ./fixtures { are_alike, first_question, lines_of, rooms }
import ./model { field, pair, rule }

fn misspelled() -> Design { rooms("Nroth South") }

test "a correction reaches the samples, the table and the approvals" {
  var design = misspelled()
  design.approve(pair("A1 Nroth 30 Mon", "A2 Nroth 30 Mon"))
  unreviewed = design.unreviewed().map(example => example.positions)

  design.correct("building", "Nroth", "North")
  expect design.samples[1] == ["North", "South"]
  expect lines_of(design) == [
    "A1 North 30 Mon", "A2 North 30 Mon", "A1 North 80 Mon", "A1 North 30 Tue", "B1 South 30 Mon",
  ]
  expect design.approved == [pair("A1 North 30 Mon", "A2 North 30 Mon")]
  expect design.unreviewed().map(example => example.positions) == unreviewed
  expect design.rules == misspelled().rules
}

test "a sample that isn't used yet is corrected for later tables" {
  var design = misspelled()
  design.correct("room", "B2", "C7")
  expect design.rows == misspelled().rows and design.samples[0] == ["A1", "A2", "B1", "C7"]

  design.adopt(rule("room", "seats"))
  expect lines_of(design)[4] == "C7 Nroth 80 Mon"
}

test "a value that's only in an approved pair adds no sample" {
  var design = misspelled()
  design.approve(pair("Z9 Esat 5 Sun", "Z8 Esat 7 Sat"))
  design.correct("building", "Esat", "East")
  expect design.approved == [pair("Z9 East 5 Sun", "Z8 East 7 Sat")]
  expect design.samples == misspelled().samples and design.rows == misspelled().rows
}

test "a value is found in either row of an approved pair" {
  var design = misspelled()
  design.approve(pair("Z9 East 5 Sun", "Z8 East 7 Sat"))
  design.correct("room", "Z9", "Y9")
  design.correct("room", "Z8", "Y8")
  expect design.approved == [pair("Y9 East 5 Sun", "Y8 East 7 Sat")]
}

test "only whole values of that field change, and it stays closed" {
  fields = [
    Field { name: "origin", samples: ["Lyon", "Lyon Est", "lyon"], is_closed: true },
    Field { name: "destination", samples: ["Lyon", "Oslo"] },
  ]

  var design = Design.new(fields, [])
  design.correct("origin", "Lyon", "Lille")
  expect design.samples == [["Lille", "Lyon Est", "lyon"], ["Lyon", "Oslo"]]
  expect design.closed == ["origin"]
  expect design.rows == [["Lille", "Lyon"], ["Lyon Est", "Lyon"], ["Lille", "Oslo"]]
}

fn make_idle_requests(edit design: Design) {
  expect design.correct("floor", "1", "2") fails :unknown_field("floor")
  expect design.correct("building", "Nroth ", "North") fails :unknown_value("building", "Nroth ")
  expect design.correct("building", "Mon", "Monday") fails :unknown_value("building", "Mon")
  expect design.correct("building", "West", "West") fails :unknown_value("building", "West")
  design.correct("building", "Nroth", "Nroth")
}

test "refused corrections, and the same spelling twice, change nothing" {
  var design = misspelled()
  if each(false, true) { design.approve(pair("A1 Nroth 30 Mon", "A2 Nroth 30 Mon")) }
  before = copy design
  make_idle_requests(edit design)
  expect are_alike(design, before)
}

test "after a correction, a narrowing has to start again" {
  var design = misspelled()
  question = first_question(design)
  design.correct("building", "Nroth", "North")
  expect design.answer(question, each(Answer.all)) fails :out_of_date
  expect design.approved.is_empty()

  again = first_question(design)
  expect again.pair == pair("A1 North 30 Mon", "A2 North 80 Mon")
  _ = design.answer(again, :fine)
  expect design.approved == [again.pair]
}

test "after requests that change nothing, the narrowing goes on" {
  var design = misspelled()
  question = first_question(design)
  make_idle_requests(edit design)
  expect design.answer(question, each(Answer.all)) is :question(_)
}

test "an answer is out of date even if its rows weren't corrected, or were corrected back" {
  var design = misspelled()
  question = first_question(design)
  design.correct("room", "B2", "C7")
  if each(false, true) { design.correct("room", "C7", "B2") }
  expect design.answer(question, each(Answer.all)) fails :out_of_date
}

test "an answer is out of date for an earlier copy that's been corrected differently" {
  var design = misspelled()
  var kept = copy design
  design.correct("building", "Nroth", "Norht")
  question = first_question(design)
  kept.correct("building", "Nroth", "North")
  expect kept.answer(question, each(Answer.all)) fails :out_of_date
}

test "later questions use the corrected samples" {
  var design = misspelled()
  design.correct("room", "A2", "C7")
  expect first_question(design).pair == pair("A1 Nroth 30 Mon", "C7 Nroth 80 Mon")
}

test "a correction doesn't rebuild the table" {
  fields = [
    Field { name: "a", samples: ["a1", "a2", "a3"] },
    Field { name: "b", samples: ["b1", "b2"] },
    Field { name: "c", samples: ["c1", "c2"] },
  ]

  var design = Design.new(fields, [rule("a", "c"), rule("b c", "a")])
  design.add_samples("b", ["b3"])
  design.correct("c", "c2", "k2")
  expect lines_of(design) == ["a1 b1 c1", "a2 b1 k2", "a3 b2 k2", "a1 b2 c1"]
}

// In the rest of these, the field already has the new spelling.

test "a slip in an approved pair is corrected to a sample" {
  var design = misspelled()
  design.approve(pair("Z9 Suoth 5 Sun", "Z8 South 7 Sat"))
  design.correct("building", "Suoth", "South")
  expect design.approved == [pair("Z9 South 5 Sun", "Z8 South 7 Sat")]
  expect design.samples == misspelled().samples and design.rows == misspelled().rows
}

test "a sample is corrected to one that was added later, and keeps its place" {
  var design = misspelled(), plain = misspelled()
  design.add_samples("building", ["East", "North"])
  design.correct("building", "Nroth", "North")
  plain.correct("building", "Nroth", "North")
  expect design.samples[1] == ["North", "South", "East"] and design.rows == plain.rows
}

test "an unused sample is corrected to one that's in the table, and counts once" {
  var design = misspelled()
  design.correct("room", "B2", "A1")
  expect design.samples[0] == ["A1", "A2", "B1"] and design.rows == misspelled().rows
}

test "two approvals that become the same count once, whichever row comes first" {
  var design = misspelled()
  design.approve(pair("Z9 Esat 5 Sun", "Z8 Esat 7 Sat"))
  design.approve(pair("A1 Nroth 30 Mon", "A2 Nroth 30 Mon"))
  design.approve(
    each(pair("Z9 East 5 Sun", "Z8 East 7 Sat"), pair("Z8 East 7 Sat", "Z9 East 5 Sun"))
  )
  design.correct("building", "Esat", "East")
  expect design.approved
    == [pair("Z9 East 5 Sun", "Z8 East 7 Sat"), pair("A1 Nroth 30 Mon", "A2 Nroth 30 Mon")]
}

test "a corrected approval is withdrawn by its new spelling, and not by its old one" {
  var design = rooms("North Nroth South")
  slipped = design.example(0, 4) else panic("the table has five rows")
  expect slipped.pair == pair("A1 North 30 Mon", "B1 Nroth 30 Mon")

  design.approve(slipped.pair)
  design.correct("building", "Nroth", "South")
  expect design.approved == [pair("A1 North 30 Mon", "B1 South 30 Mon")]
  expect not design.withdraw(slipped.pair)
  expect design.withdraw(pair("B1 South 30 Mon", "A1 North 30 Mon")) and design.approved.is_empty()
}

test "a correction can't put one of the table's rooms in two buildings" {
  var design = misspelled()
  question = first_question(design)
  expect design.correct("room", "A2", "B1") fails :would_break(
    rule("room", "building"),
    pair("A2 Nroth 30 Mon", "B1 South 30 Mon"),
  )
  expect design.correct("room", "B1", "A2") fails :would_break(
    rule("room", "building"),
    pair("B1 South 30 Mon", "A2 Nroth 30 Mon"),
  )
  expect are_alike(design, misspelled())
  expect design.answer(question, :fine) is :question(_)
}

test "nor one of an approved pair's, until the approval is withdrawn" {
  var design = misspelled()
  apart = pair("B2 South 5 Sun", "Z9 East 5 Sun")
  design.approve(pair("A1 Nroth 30 Mon", "Z9 Nroth 30 Mon"))
  design.approve(apart)
  before = copy design
  expect design.correct("room", "Z9", "B2") fails :would_break(rule("room", "building"), apart)
  expect are_alike(design, before)

  expect design.withdraw(apart)
  design.correct("room", "Z9", "B2")
  expect design.approved == [pair("A1 Nroth 30 Mon", "B2 Nroth 30 Mon")]
}

test "a correction can't take away the only rows that break a rule" {
  var design = misspelled()
  expect design.correct("room", "A2", "A1") fails :would_hide(rule("building seats day", "room"))
  expect design.correct("building", "Nroth", "South") fails :would_hide(
    rule("seats day", "building")
  )
  expect are_alike(design, misspelled())
}

test "two of the table's values are merged, if it still obeys just the declared rules" {
  fields = [field("a", 3), field("b", 6), field("c", 2), field("d", 6)]
  var design = Design.new(fields, [rule("c d", "b"), rule("b", "a")])
  before = lines_of(design)
  expect design.rows.map(row => row[0]) == ["a0", "a0", "a1", "a1", "a1", "a0", "a2"]

  design.correct("a", "a0", "a2")
  expect lines_of(design) == before.map(line => line.replace("a0", "a2"))
  expect design.samples[0] == ["a2", "a1"]
}

test "after a refused merge, the slip is corrected to an unused sample or a new value" {
  var design = rooms("North Nroth South")
  expect design.correct("building", "Nroth", "North") fails :would_hide(_)

  var other = copy design
  design.correct("building", "Nroth", "South")
  expect lines_of(design)[4] == "B1 South 30 Mon" and design.samples[1] == ["North", "South"]

  other.correct("building", "Nroth", "East")
  expect lines_of(other)[4] == "B1 East 30 Mon" and other.samples[1] == ["North", "East", "South"]
}

test "a merge may leave two rows the same" {
  fields = [field("a", 3), field("b", 4), field("c", 2), field("d", 4)]
  var design = Design.new(fields, [rule("a c", "b"), rule("b d", "a")])
  design.correct("d", "d1", "d0")
  expect design.rows.size == 6 and design.rows[0] == design.rows[2]
}
