// The proof that true answers narrow a pair down to a true rule, with no needless field. `truth` is
// all the rules that really hold, declared or not.
part of armstrong

// Whether the rule so far is true, and each suspect that has been kept is needed.
spec fn is_right(inquiry: Inquiry, names: [Text], truth: [Rule]) -> Bool {
  (every pair: rule.AnyPair {
    if pair.obeys(names, truth) { rule_allows(inquiry, agreement(pair.first, pair.second)) }
  })
    and every field in inquiry.standing {
      inquiry.untried.has(field) or is_needed(field, inquiry, names, truth)
    }
}

spec fn is_needed(suspect: Int, inquiry: Inquiry, names: [Text], truth: [Rule]) -> Bool {
  any pair: rule.AnyPair {
    pair.obeys(names, truth) and inquiry.needs(suspect, agreement(pair.first, pair.second))
  }
}

// A pair breaks the rule from what `example` shares to `target` just if it agrees wherever
// `example` does, and differs there.
proof fn shared_means_within(names: [Text], example: Pair, asked: Rule, target: Size) {
  require are_distinct(names), is_whole(names, example), names.get(target) == asked.determines
  require asked.given == names.filter(name => agree_on(names, name, example.first, example.second))
  claim every pair: rule.AnyPair {
    if pair.first.size == names.size and pair.second.size == names.size {
      same = agreement(pair.first, pair.second)
      allows(names, asked, pair.first, pair.second)
        == (has(same, target) or not within(agreement(example.first, example.second), same))
    }
  }

  prove every at, name in names {
    asked.given.has(name) == (example.first[at] == example.second[at])
  }
}

proof fn true_blame_is_right(design: Design, pair: Pair, inquiry: Inquiry, truth: [Rule]) {
  require is_whole(design.names, pair), inquiry.blamed < design.names.size
  require design.is_true_blame(pair, design.names[inquiry.blamed], truth)
  require inquiry.untried == inquiry.standing
  require every field in 0..design.names.size {
    if pair.first[field] == pair.second[field] { inquiry.standing.has(field) }
  }

  claim is_right(inquiry, design.names, truth)

  given = design.names.filter(name => agree_on(design.names, name, pair.first, pair.second))
  shared_means_within(
    design.names,
    pair,
    Rule { given, determines: design.names[inquiry.blamed] },
    inquiry.blamed,
  )
}

proof fn true_drop_is_right(question: Question, after: Inquiry, truth: [Rule]) {
  require every declared in question.rules { truth.has(declared) }
  require is_right(question.inquiry, question.names, truth)
  require question.is_true_answer(:still_wrong, truth)
  require after.has_tried(question.tried, question.inquiry)
  require every field: Size {
    after.standing.has(field) == (question.inquiry.standing.has(field) and field != question.tried)
  }

  claim is_right(after, question.names, truth)

  asked = Rule { given: question.shared, determines: question.blamed }
  shared_means_within(question.names, question.pair, asked, after.blamed)
  prove every pair: rule.AnyPair {
    if pair.obeys(question.names, truth) { rule_allows(after, agreement(pair.first, pair.second)) }
  } by {
    prove allows(question.names, asked, pair.first, pair.second)
    same = agreement(pair.first, pair.second)
    if question.inquiry.needs(question.tried, same) {
      prove within(agreement(question.pair.first, question.pair.second), same)
    }
  }

  prove every field in after.standing {
    after.untried.has(field) or is_needed(field, after, question.names, truth)
  } by {
    prove every same: FieldSet {
      if question.inquiry.needs(field, same) { after.needs(field, same) }
    }
  }
}

proof fn true_keep_is_right(question: Question, answer: Answer, after: Inquiry, truth: [Rule]) {
  require is_right(question.inquiry, question.names, truth)
  require answer is not :still_wrong, question.is_true_answer(answer, truth)
  require after.has_tried(question.tried, question.inquiry)
  require after.standing == question.inquiry.standing
  claim is_right(after, question.names, truth)

  // A fine pair itself shows that the suspect is needed. Otherwise some other pair does.
  if answer is :may_differ {
    asked = Rule { given: question.shared, determines: question.blamed }
    shared_means_within(question.names, question.pair, asked, after.blamed)
    prove is_needed(question.tried, after, question.names, truth)
  }
}

proof fn advancing_is_right(
  design: Design,
  before: Inquiry,
  after: Inquiry,
  approved: [FieldSet],
  truth: [Rule],
) {
  require are_agreements(approved, design.approved), design.is_true_of(truth)
  require after.comes_from(before, design.dependencies, approved),
    is_right(before, design.names, truth)
  claim is_right(after, design.names, truth)

  prove every pair: rule.AnyPair {
    if pair.obeys(design.names, truth) { rule_allows(after, agreement(pair.first, pair.second)) }
  }
}

proof fn finished_is_least(names: [Text], inquiry: Inquiry, found: Rule, truth: [Rule]) {
  require are_distinct(names), naming.is_named(names, inquiry.rule(), found)
  require inquiry.untried.is_empty(), is_right(inquiry, names, truth)
  claim is_least(names, found, truth)

  prove every at, dropped in found.given {
    not follows(names, Rule { ..found, given: found.given.filter(name => name != dropped) }, truth)
  } by {
    shorter = Rule { ..found, given: found.given.filter(name => name != dropped) }
    prove every pair: rule.AnyPair {
      if pair.obeys(names, truth)
          and inquiry.needs(inquiry.standing[at], agreement(pair.first, pair.second)) {
        not allows(names, shorter, pair.first, pair.second)
      }
    }
  }
}
