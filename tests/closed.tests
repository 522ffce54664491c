import armstrong { Design, Field, Rule, Shortage }
import random
import ./model { Drawn, field, rule, rule_of }

fn closed(name: Str, sample_count: Size) -> Field {
  Field { ..field(name, sample_count), is_closed: true }
}

test "a field is open unless it's marked" {
  fields = [closed("is_morning", 2), field("room", 2), closed("is_lab", 2)]
  expect Design.new(fields, []).closed == ["is_morning", "is_lab"]
  expect Design.new([field("room", 2)], []).closed.is_empty()
}

test "a closed field can be given a placeholder, and stays closed" {
  var design = Design.new([closed("is_lab", 2), field("has_sink", 2)], [])
  design.add_samples("is_lab", ["maybe"])
  design.adopt(rule("is_lab", "has_sink"))
  expect design.rows.any(row => row[0] == "maybe") and design.closed == ["is_lab"]
}

fn short(name: Str, has: Size, needs: Size) -> Shortage { Shortage { field: name, has, needs } }

fn timetable(is_morning: Field, room: Field, teacher: Field) -> Design {
  rules = [rule("is_morning room", "teacher"), rule("is_morning teacher", "room")]
  Design.new([is_morning, room, teacher], rules)
}

test "a shortage asks the open fields in place of a closed one" {
  expect timetable(
    field("is_morning", 2),
    field("room", 2),
    field("teacher", 2),
  ) fails :too_few_samples([short("is_morning", 2, 3)])
  expect timetable(
    closed("is_morning", 2),
    field("room", 2),
    field("teacher", 2),
  ) fails :too_few_samples([short("room", 2, 3), short("teacher", 2, 3)])
  expect timetable(closed("is_morning", 2), field("room", 3), field("teacher", 3)).rows
    == timetable(field("is_morning", 2), field("room", 3), field("teacher", 3)).rows
}

test "a closed field is named when the open ones can't help" {
  expect timetable(
    closed("is_morning", 2),
    closed("room", 2),
    field("teacher", 2),
  ) fails :too_few_samples([short("is_morning", 2, 3)])
  expect Design.new(
    [closed("is_lab", 2), field("has_sink", 2)],
    [rule("is_lab", "has_sink")],
  ) fails :too_few_samples([short("is_lab", 2, 3)])
  expect Design.new([closed("is_lab", 0), field("room", 1)], []) fails :too_few_samples([
    short("is_lab", 0, 2),
    short("room", 1, 2),
  ])
}

test "a shortage that names no closed field stays as it is" {
  expect Design.new(
    [field("room", 2), closed("is_lab", 2)],
    [rule("room", "is_lab")],
  ) fails :too_few_samples([short("room", 2, 3)])
}

test "an adoption asks for plenty in the open fields, if only the last resort would do" {
  fields = [field("room", 4), field("teacher", 4), closed("is_morning", 2), closed("is_lab", 2)]
  var design =
    Design.new(fields, [rule("room is_morning", "is_lab"), rule("teacher is_morning", "room")])
  before = copy design
  added = rule("room is_lab", "teacher")
  expect design.adopt(added) fails :too_few_samples([short("room", 4, 13), short("teacher", 4, 13)])
  expect design.rules == before.rules and design.rows == before.rows
  expect design.samples == before.samples and design.closed == before.closed

  for name in ["room", "teacher"] { design.add_samples(name, field(name, 13).samples) }
  design.adopt(added)
}

test "a closed field that has plenty can spare another" {
  fields = [closed("room", 13), field("teacher", 4), closed("is_morning", 2), closed("is_lab", 2)]
  expect Design.new(fields, [
    rule("room is_morning", "is_lab"),
    rule("teacher is_morning", "room"),
    rule("room is_lab", "teacher"),
  ]) fails :too_few_samples([short("teacher", 4, 13)])
}

type Outcome = table(List<List<Text>>) | shortage(List<Shortage>)

fn outcome(fields: [Field], rules: [Rule]) -> Outcome {
  design = Design.new(fields, rules) catch e {
    :too_few_samples(lacking) = e else panic("the names are valid")
    return :shortage(lacking)
  }

  :table(design.rows)
}

fn with_needs(fields: [Field], lacking: [Shortage]) -> List<Field> {
  fields.map(each => if lacking.first_where(one => one.field == each.name) is some(one) {
    Field { ..each, samples: field(each.name, one.needs).samples }
  } else {
    each
  })
}

// Judges what some marked fields get by what unmarked ones would. Returns whether that differs.
fn check_marks(fields: [Field], rules: [Rule]) -> Bool {
  unmarked = fields.map(each => Field { ..each, is_closed: false })
  marks = fields.filter(each => each.is_closed).map(each => each.name)
  plain = outcome(unmarked, rules)
  found = outcome(fields, rules)

  // No table over this few fields has a thousand rows.
  flooded =
    fields.map(each => field(each.name, if each.is_closed { each.samples.size } else { 999 }))
  is_redirected = plain is :shortage(nearest)
    and nearest.any(each => marks.has(each.field))
    and outcome(flooded, rules) is :table(_)
  if not is_redirected {
    expect found == plain
    return false
  }

  :shortage(lacking) = found else panic("a mark can't gain a table")
  expect outcome(with_needs(fields, lacking), rules) is :table(_)
  for at, each in lacking {
    expect not marks.has(each.field) and each.has < each.needs
    expect fields.has(field(each.field, each.has))

    var fewer = copy lacking
    fewer[at].needs -= 1
    expect outcome(with_needs(unmarked, fewer), rules) is :shortage(_)
  }

  true
}

type Count = Int where 0 <= it <= 5

test "marks change only a shortage that names a closed field, to just enough elsewhere" (
  drawn: [Drawn],
  supplies: [(Count, Bool); 5],
) {
  fields = List.filled_by(5, at => Field {
    ..field(model.names[at], supplies[at].0),
    is_closed: supplies[at].1,
  })

  _ = check_marks(fields, drawn.first_items(6).map(each => rule_of(each)))
}

// Few of the designs above get another shortage, so these are built to.
test "the open fields are asked for just enough to spare two of yes or no" {
  set_time_limit(120s)
  var rng = random.new(1), redirected = 0
  for _ in 0..60 {
    fields = List.filled_by(6, at => if at < 2 {
      closed("f{at}", 2)
    } else {
      Field { ..field("f{at}", 2 + rng.below(4)), is_closed: rng.below(8) == 0 }
    })

    rules = List.filled_by(5, _ => rule("f{rng.below(2)} f{2 + rng.below(4)}", "f{rng.below(6)}"))
    if check_marks(fields, rules) { redirected += 1 }
  }

  expect redirected >= 15
}
