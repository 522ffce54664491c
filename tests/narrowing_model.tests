// Compares narrowing with a plain account of its rules, over five fields.
import armstrong { Answer, Design, Pair, Rule }
import ./fixtures { ample_design }
import ./model { Drawn, Name, forbids, names, possible_pair, rule_of }

type Plain {
  rules: List<Rule>,
  approved: List<Pair>,
  blamed: Text,
  untried: List<Text>,
  kept: List<Text> = [],
}

fn determined(given: [Text], rules: [Rule]) -> List<Text> {
  names.filter(name => model.follows(Rule { given, determines: name }, rules))
}

fn Plain.others(self, suspect: Text) -> List<Text> {
  names.filter(name => name != suspect and (@untried.has(name) or @kept.has(name)))
}

fn Plain.settle(edit self, suspect: Text, is_kept: Bool) {
  @untried.retain(name => name != suspect)
  if is_kept { @kept.push(suspect) }
}

fn Plain.next(edit self) -> Text? {
  if @untried.is_empty() { return none }
  free = @untried.filter(name => not determined(@others(name), @rules).has(name))
  if free.first() is some(suspect) {
    without = Rule { given: @others(suspect), determines: @blamed }
    if not @approved.any(pair => forbids(without, pair)) { return copy suspect }
    @settle(suspect, true)
  } else {
    var widest = @untried[0]
    for name in @untried {
      if determined([name], @rules).size >= determined([widest], @rules).size { widest = name }
    }

    @settle(widest, false)
  }

  @next()
}

// The rows agree in the flagged fields, and in whatever those determine. The first has either a
// field's first sample, its second, or a value that isn't a sample.
fn wrong_pair(agrees: [Bool; 5], is_sample: [Bool?; 5], rules: [Rule]) -> Pair {
  shape = possible_pair(agrees, rules)
  first = List.filled_by(5, at => match is_sample[at] {
    some(is_first) => "{names[at]}{if is_first { 0 } else { 1 }}"
    none => "own"
  })

  Pair {
    first,
    second: List.filled_by(5, at => if shape.second[at] == "x" { first[at] } else { "y" }),
  }
}

type Few<T> = List<T> where it.size <= 4

test "a narrowing takes just the steps that the plain account does, whatever is answered" (
  drawn: Few<Drawn>,
  keys: Few<(Name, Name)>,
  approvals: Few<[Bool; 5]>,
  differs: [Bool; 5],
  is_sample: [Bool?; 5],
  answers: [Answer; 5],
) {
  // Fields that determine each other bring on the drops that need no question.
  rules = drawn.map(each => rule_of(each))
    + keys.first_items(2).flat_map(((x, y)) => [rule_of(:one(x, y)), rule_of(:one(y, x))])
  var start = ample_design(rules)
  for flags in approvals { start.approve(possible_pair(flags, rules)) }
  for at, blamed in names {
    // Drawn flags lean to false, and a pair needs many suspects to be of interest.
    var agrees = [true; 5]
    for field, is_different in differs { agrees[field] = field != at and not is_different }
    compare(start, wrong_pair(agrees, is_sample, rules), blamed, answers)
  }
}

fn compare(start: Design, wrong: Pair, blamed: Text, answers: [Answer]) {
  var design = copy start
  suspects = model.shared(wrong.first, wrong.second)
  shields =
    start.approved.filter(pair => forbids(Rule { given: suspects, determines: blamed }, pair))
  if suspects.has(blamed) {
    expect design.narrow(wrong, blamed) fails :already_same(blamed)
    return
  } else if not shields.is_empty() {
    expect design.narrow(wrong, blamed) fails :cannot_blame(blamed, shields)
    return
  }

  var plain = Plain { rules: start.rules, approved: start.approved, blamed, untried: suspects }
  var step = design.narrow(wrong, blamed)
  for answer in answers {
    suspect = plain.next() else break
    :question(question) = step else panic("{suspect} has to be asked about")
    shared = determined(plain.others(suspect), plain.rules)
    var asked = copy wrong
    for at, name in names {
      if suspects.has(name) and not shared.has(name) {
        asked.second[at] = start.samples[at].filter(sample => sample != wrong.first[at])[0]
      }
    }

    expect question.pair == asked and question.shared == shared
    expect question.suspect == suspect and question.blamed == blamed
    expect not plain.rules.any(each => forbids(each, asked))
    expect not plain.approved.any(pair => model.shared(pair.first, pair.second) == shared)

    step = design.answer(question, answer)
    plain.settle(suspect, answer is not :still_wrong)
    if answer is :fine { plain.approved.push(asked) }
    expect design.approved == plain.approved
  }

  :finished(found) = step else panic("there's nothing left to ask")
  expect plain.untried.is_empty()
  expect found == Rule { given: plain.kept.sorted(), determines: blamed }
  expect forbids(found, wrong) and not design.approved.any(pair => forbids(found, pair))
  expect design.rules == start.rules and design.rows == start.rows
}

// This designer declares only some of the rules that they know, and answers truly.
test "true answers find true rules with no needless field, until none is missing" (
  declared: Few<Drawn>,
  forgotten: Few<Drawn>,
  vouches: Bool,
) {
  truth = (declared + forgotten).map(each => rule_of(each))
  var design = ample_design(truth[..declared.size])
  while design.unreviewed().first() is some(example) {
    blamed = determined(example.shared, truth)
        .first_where(name => not example.shared.has(name)) else {
      design.approve(example.pair)
      continue
    }

    var step = design.narrow(example.pair, blamed)
    while step is :question(question) {
      implied = determined(question.shared, truth)
      answer: Answer = if implied.has(blamed) {
        :still_wrong
      } else if vouches and implied == question.shared {
        :fine
      } else {
        :may_differ
      }

      step = design.answer(question, answer)
    }

    :finished(found) = step else panic("there are no more questions")
    expect model.follows(found, truth)
    for dropped in found.given {
      expect not determined(found.given.filter(name => name != dropped), truth).has(blamed)
    }

    design.adopt(found)
  }

  for asked in model.every_rule() {
    expect model.follows(asked, design.rules) == model.follows(asked, truth)
  }
}
