// Runs a designer's calls, in any order, on both a Design and plain lists.
import armstrong { Design, Field, Pair, Rule }
import ./model { Drawn, Name, rule_of }

type Value = x | y | z | w

// A pair is two rows of x and y, so that pairs often come up again, in either order.
type Step =
  | approve([Bool; 5], Bool)
  | withdraw(Size, Bool)
  | object_to([Bool; 5])
  | adopt(Drawn)
  | add_samples(Name, List<Value>)

type Session {
  design: Design,
  fields: List<Field>,
  rules: List<Rule> = [],
  approved: List<Pair> = [],
}

fn flipped(pair: Pair) -> Pair { Pair { first: pair.second, second: pair.first } }

fn pair_of(agrees: [Bool; 5]) -> Pair {
  Pair {
    first: agrees.map(_ => "x"),
    second: agrees.map(is_same => if is_same { "x" } else { "y" }),
  }
}

fn forbids(rule: Rule, pair: Pair) -> Bool { model.breaks(rule, pair.first, pair.second) }

fn Session.approve(edit self, pair: Pair) {
  @design.approve(pair) catch :already_forbidden(broken) {
    expect @rules.has(broken) and forbids(broken, pair)
    return
  }

  expect not @rules.any(each => forbids(each, pair))
  if not @approved.has(flipped(pair)) { @approved.push_unique(pair) }
}

fn Session.object_to(self, pair: Pair) {
  proposals = @design.object_to(pair) catch e {
    match e {
      :already_forbidden(broken) => expect @rules.has(broken) and forbids(broken, pair)
      :cannot_forbid(shields) => {
        expect shields.all(each => @approved.has(each))
        expect model.every_rule()
          .all(rule => not forbids(rule, pair) or shields.any(each => forbids(rule, each)))
      }
      else => panic("the pair is whole")
    }

    return
  }

  expect not proposals.is_empty() and not @rules.any(each => forbids(each, pair))
  for proposal in proposals {
    expect forbids(proposal.rule, pair) and not @approved.any(each => forbids(proposal.rule, each))
  }
}

// Adopting a rule comes to the same as having declared it at the start.
fn Session.adopt(edit self, added: Rule) {
  before = copy @design.rows
  @design.adopt(added) catch e {
    expect @design.rows == before
    match e {
      :forbids_approved(pair) => expect @approved.has(pair) and forbids(added, pair)
      else => {
        expect not @approved.any(each => forbids(added, each))
        _ = Design.new(@fields, @rules + [added]) catch at_the_start {
          expect e == at_the_start
          return
        }

        panic("the samples were enough")
      }
    }

    return
  }

  @rules.push(added)
  expect not @approved.any(each => forbids(added, each))
  expect @design.rows == Design.new(@fields, @rules).rows
}

test "a design agrees with plain lists, whatever is asked of it" (steps: [Step], marks: [Bool; 5]) {
  fields = List.filled_by(5, at => Field {
    name: model.names[at],
    samples: ["y", "x"],
    is_closed: marks[at],
  })

  var session = Session { design: Design.new(fields, []), fields }
  for step in steps {
    before = copy session.design.rows
    match step {
      :approve(agrees, is_flipped) => {
        session.approve(if is_flipped { flipped(pair_of(agrees)) } else { pair_of(agrees) })
      }
      :withdraw(at, is_flipped) => if not session.approved.is_empty() {
        pair = session.approved.remove(at % session.approved.size)
        expect session.design.withdraw(if is_flipped { flipped(pair) } else { pair })
        expect not session.design.withdraw(pair)
      }
      :object_to(agrees) => session.object_to(pair_of(agrees))
      :adopt(drawn) => session.adopt(rule_of(drawn))
      :add_samples(name, values) => {
        session.design.add_samples(name.name, values.map(value => copy value.name))
        for value in values { session.fields[Int(name)].samples.push_unique(value.name) }
      }
    }

    expect step is :adopt(_) or session.design.rows == before
    expect session.design.rules == session.rules and session.design.approved == session.approved
    expect session.design.samples == session.fields.map(field => field.samples)
    expect session.design.closed == model.names.filter(name => marks[name[0] - 'a'])
  }

  for asked in model.every_rule() {
    expect model.holds(asked, session.design.rows) == model.follows(asked, session.rules)
  }
}
