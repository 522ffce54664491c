// Real data comes a pair or a value at a time. A test that takes too long fails.
import armstrong { Design, Pair }
import ./model { field, rule }

fn timetable_row(i: Int) -> List<Text> {
  [
    "R{i % 40}",
    "B{i % 5}",
    "T{i % 59}",
    "C{i}",
    "D{i / 7 % 5}",
    "H{i / 3 % 8}",
    "{i % 40 % 7}",
    "{i % 2}",
  ]
}

test "case 3: each two rows of a timetable are approved, in order and once" {
  names = "room building teacher course day hour seats is_lab".words().list()
  var design = Design.new(names.map(name => field(name, 10)), [rule("room", "building")])
  rows = List.filled_by(500, i => timetable_row(i))
  var pairs = List<Pair>()
  for at, first in rows {
    for second in rows[at + 1..] { pairs.push(Pair { first, second }) }
  }

  for pair in pairs { design.approve(pair) }
  expect design.approved.size == 124_750 and design.approved == pairs

  flipped = Pair { first: rows[1], second: rows[0] }
  design.approve(flipped)
  expect design.approved.size == 124_750

  expect design.withdraw(flipped)
  design.approve(flipped)
  expect design.approved == pairs[1..] + [flipped]

  design.correct("course", "C0", "X0")
  corrected = rows[0].map(value => value.replace("C0", "X0"))
  design.approve(Pair { first: corrected, second: rows[2] })
  expect design.approved.size == 124_750

  design.approve(Pair { first: rows[0], second: rows[2] })
  expect design.approved.size == 124_751
}

test "a hundred thousand samples are added one at a time, in order and once" {
  var design = Design.new([field("room", 2)], [])
  values = field("room", 100_000).samples
  for value in values { design.add_samples("room", [value, "room1"]) }
  expect design.samples == [values]
}
