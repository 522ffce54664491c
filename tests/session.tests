// Runs a designer's calls, in any order, on both a Design and plain lists.
import armstrong { Design, Field, Pair, Rule }
import random
import ./model { Drawn, Name, forbids, possible_pair, rule_of }

type Value = x | y | z | w

// A pair is two rows of x and y, so that pairs often come up again, in either order.
type Step =
  | approve([Bool; 5], Bool)
  | withdraw(Size, Bool)
  | object_to([Bool; 5])
  | adopt(Drawn)
  | add_samples(Name, List<Value>)
  | correct(Name, Value, Value)

type Session {
  design: Design,
  fields: List<Field>,
  rules: List<Rule> = [],
  approved: List<Pair> = [],
}

fn flipped(pair: Pair) -> Pair { Pair { first: pair.second, second: pair.first } }

fn Session.approve(edit self, pair: Pair) {
  @design.approve(pair) catch :already_forbidden(broken) {
    expect @rules.has(broken) and forbids(broken, pair)
    return
  }

  expect not @rules.any(each => forbids(each, pair))
  if not @approved.has(flipped(pair)) { @approved.push_unique(pair) }
}

fn Session.object_to(self, pair: Pair) {
  proposals = @design.object_to(pair) catch e {
    match e {
      :already_forbidden(broken) => expect @rules.has(broken) and forbids(broken, pair)
      :cannot_forbid(shields) => {
        expect shields.all(each => @approved.has(each))
        expect model.every_rule()
          .all(rule => not forbids(rule, pair) or shields.any(each => forbids(rule, each)))
      }
      else => panic("the pair is whole")
    }

    return
  }

  expect not proposals.is_empty() and not @rules.any(each => forbids(each, pair))
  for proposal in proposals {
    expect forbids(proposal.rule, pair) and not @approved.any(each => forbids(proposal.rule, each))
  }
}

// Adopting a rule comes to the same as having declared it at the start. But where that would meet a
// shortage, a rule that already follows is recorded, and the table stays.
fn Session.adopt(edit self, added: Rule) {
  before = copy @design.rows
  is_implied = model.follows(added, @rules)
  @design.adopt(added) catch e {
    expect not is_implied and @design.rows == before
    match e {
      :forbids_approved(pair) => expect @approved.has(pair) and forbids(added, pair)
      else => {
        expect not @approved.any(each => forbids(added, each))
        _ = Design.new(@fields, @rules + [added]) catch at_the_start {
          expect e == at_the_start
          return
        }

        panic("the samples were enough")
      }
    }

    return
  }

  @rules.push(added)
  expect not @approved.any(each => forbids(added, each))
  rebuilt = Design.new(@fields, @rules) catch :too_few_samples(_) {
    expect is_implied and @design.rows == before
    return
  }

  expect @design.rows == rebuilt.rows
}

fn respelled(take row: List<Text>, at: Size, wrong: Text, right: Text) -> List<Text> {
  if row[at] == wrong { row[at] = right }
  row
}

// A correction is made on the plain lists, and stands if the table and the approvals are still
// true.
fn Session.correct(edit self, at: Size, wrong: Text, right: Text) {
  name = model.names[at]
  before = copy @design.rows
  rows = before.map(row => respelled(row, at, wrong, right))
  pairs = @approved.map(pair => Pair {
    first: respelled(pair.first, at, wrong, right),
    second: respelled(pair.second, at, wrong, right),
  })

  is_known = @fields[at].samples.has(wrong)
    or @approved.any(pair => [pair.first[at], pair.second[at]].has(wrong))
  is_obeyed =
    @rules.all(rule => model.holds(rule, rows) and not pairs.any(pair => forbids(rule, pair)))

  @design.correct(name, wrong, right) catch e {
    expect @design.rows == before
    match e {
      :would_break(broken, pair) => {
        expect is_known and @rules.has(broken)
        expect @approved.has(pair) or (before.has(pair.first) and before.has(pair.second))
        expect model.breaks(
          broken,
          respelled(pair.first, at, wrong, right),
          respelled(pair.second, at, wrong, right),
        )
      }
      :would_hide(hidden) => {
        expect is_known and is_obeyed
        expect model.holds(hidden, rows) and not model.follows(hidden, @rules)
      }
      else => expect not is_known and e == :unknown_value(name, wrong)
    }

    return
  }

  expect is_known and is_obeyed and @design.rows == rows
  expect rows == before
    or model.every_rule().all(asked => model.holds(asked, rows) == model.holds(asked, before))

  for value in replace(edit @fields[at].samples, []) {
    @fields[at].samples.push_unique(if value == wrong { right } else { value })
  }

  @approved.clear()
  for pair in pairs {
    if not @approved.has(flipped(pair)) { @approved.push_unique(pair) }
  }
}

fn Session.compare_lists(self) {
  expect @design.rules == @rules and @design.approved == @approved
  expect @design.samples == @fields.map(field => field.samples)
}

test "a design agrees with plain lists, whatever is asked of it" (steps: [Step], marks: [Bool; 5]) {
  fields = List.filled_by(5, at => Field {
    name: model.names[at],
    samples: ["y", "x"],
    is_closed: marks[at],
  })

  var session = Session { design: Design.new(fields, []), fields }
  for step in steps {
    before = copy session.design.rows
    match step {
      :approve(agrees, is_flipped) => {
        pair = possible_pair(agrees, [])
        session.approve(if is_flipped { flipped(pair) } else { pair })
      }
      :withdraw(at, is_flipped) => if not session.approved.is_empty() {
        pair = session.approved.remove(at % session.approved.size)
        expect session.design.withdraw(if is_flipped { flipped(pair) } else { pair })
        expect not session.design.withdraw(pair)
      }
      :object_to(agrees) => session.object_to(possible_pair(agrees, []))
      :adopt(drawn) => session.adopt(rule_of(drawn))
      :add_samples(name, values) => {
        session.design.add_samples(name.name, values.map(value => copy value.name))
        for value in values { session.fields[Int(name)].samples.push_unique(value.name) }
      }
      :correct(name, wrong, right) => session.correct(Int(name), wrong.name, right.name)
    }

    expect step is :adopt(_) | :correct(_, _, _) or session.design.rows == before
    session.compare_lists()
    expect session.design.closed == model.names.filter(name => marks[model.position_of(name)])
  }

  for asked in model.every_rule() {
    expect model.holds(asked, session.design.rows) == model.follows(asked, session.rules)
  }
}

// Few merges of two values in a table are harmless, so this tries them all. Scarce samples make
// tables that have more of those.
test "any sample is corrected to any other, unless a rule is broken or hidden" (seed: Int) {
  var rng = random.new(seed)
  rules = List.filled_by(1 + rng.below(4), _ => Rule {
    given: model.names.filter(_ => rng.below(5) < 2),
    determines: model.names[rng.below(5)],
  })

  fields = model.names.map(name => model.field(name, 3 + rng.below(4)))
  design = Design.new(fields, rules) catch :too_few_samples(_) { return }
  for at, field in fields {
    for wrong in field.samples {
      for right in field.samples {
        var session = Session { design, fields, rules }
        session.correct(at, wrong, right)

        // A merge takes a sample away, so this may be a rule for which no table can be built.
        if session.fields != fields { session.adopt(rules[0]) }
        session.compare_lists()
      }
    }
  }
}
