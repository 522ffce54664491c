// Real data comes a pair or a value at a time. A test that takes too long fails.
import armstrong { Design, Field, Pair, Proposal, Rule }
import ./model { field, rule }

fn timetable_row(i: Int) -> List<Text> {
  [
    "R{i % 40}",
    "B{i % 5}",
    "T{i % 59}",
    "C{i}",
    "D{i / 7 % 5}",
    "H{i / 3 % 8}",
    "{i % 40 % 7}",
    "{i % 2}",
  ]
}

test "each two rows of a timetable are approved, in order and once" {
  names = "room building teacher course day hour seats is_lab".words().list()
  var design = Design.new(names.map(name => field(name, 10)), [rule("room", "building")])
  rows = List.filled_by(500, i => timetable_row(i))
  var pairs = List<Pair>()
  for at, first in rows {
    for second in rows[at + 1..] { pairs.push(Pair { first, second }) }
  }

  for pair in pairs { design.approve(pair) }
  expect design.approved.size == 124_750 and design.approved == pairs

  flipped = Pair { first: rows[1], second: rows[0] }
  design.approve(flipped)
  expect design.approved.size == 124_750

  expect design.withdraw(flipped)
  design.approve(flipped)
  expect design.approved == pairs[1..] + [flipped]

  design.correct("course", "C0", "X0")
  corrected = rows[0].map(value => value.replace("C0", "X0"))
  design.approve(Pair { first: corrected, second: rows[2] })
  expect design.approved.size == 124_750

  design.approve(Pair { first: rows[0], second: rows[2] })
  expect design.approved.size == 124_751
}

test "a hundred thousand samples are added one at a time, in order and once" {
  var design = Design.new([field("room", 2)], [])
  values = field("room", 100_000).samples
  for value in values { design.add_samples("room", [value, "room1"]) }
  expect design.samples == [values]
}

// Sixty yes or no fields, with each two of 120 rows approved. Only the order of the fields varies.
fn survey(names: [Text]) -> Design {
  var design = Design.new(names.map(name => Field { name, samples: ["no", "yes"] }), [])
  rows: List<List<Text>> = List.filled_by(120, i => names.map(name => {
    j = name.strip_prefix("q")?.to_int() else return "no"
    if (57 * i + j).pow(3) % 10007 % 4 == 0 { "yes" } else { "no" }
  }))

  for at, first in rows {
    for second in rows[at + 1..] { design.approve(Pair { first, second }) }
  }

  design
}

test "a hundred short rules are found quickly, wherever q56 stands" {
  questions = List.filled_by(56, j => "q{j}")
  var names: List<Text> = ["country", "year", "source"] + questions
  names.insert(each(0, 1, 2, 59), "q56")
  differing = names.filter(name => not questions.has(name))
  wrong = Pair {
    first: names.map(_ => "no"),
    second: names.map(name => if differing.has(name) { "yes" } else { "no" }),
  }

  cautious = differing.map(determines => Rule { given: questions, determines })
  bold =
    questions.map(name => rule(name, "country")) + questions[..44].map(name => rule(name, "year"))
  expect survey(names).object_to(wrong)
    == cautious.map(found => Proposal { rule: found, is_cautious: true })
      + bold.map(found => Proposal { rule: found, is_cautious: false })
}
