// What stays true from one step of a narrowing to the next, whatever is answered.
part of armstrong

// Whether the declared rules allow the rejected pair, and the rule so far forbids it.
spec fn is_narrowing(inquiry: Inquiry, names: [Text], rules: [Rule], rejected: Pair) -> Bool {
  same = agreement(rejected.first, rejected.second)
  inquiry.is_for(names.size)
    and all_allow(names, rules, rejected.first, rejected.second)
    and not has(same, inquiry.blamed)
    and not escapes(inquiry.standing, same)
}

// Whether the rule so far allows a pair that agrees in just `same`.
spec fn rule_allows(inquiry: Inquiry, same: [Bool]) -> Bool {
  has(same, inquiry.blamed) or escapes(inquiry.standing, same)
}

spec fn Design.approvals_obey(self, inquiry: Inquiry) -> Bool {
  every each in @approved { rule_allows(inquiry, agreement(each.first, each.second)) }
}

// Whether a pair agrees in the other suspects, and in nothing that they don't determine.
spec fn tries(pair: Pair, inquiry: Inquiry, suspect: Int, names: [Text], rules: [Rule]) -> Bool {
  same = agreement(pair.first, pair.second)
  is_whole(names, pair)
    and all_allow(names, rules, pair.first, pair.second)
    and inquiry.needs(suspect, same)
    and not has(same, suspect)
    and every other: rule.AnyPair {
      if other.obeys(names, rules)
          and inquiry.needs(suspect, agreement(other.first, other.second)) {
        within(same, agreement(other.first, other.second))
      }
    }
}

proof fn advancing_allows_approved(
  design: Design,
  before: Inquiry,
  after: Inquiry,
  approved: [FieldSet],
) {
  require after.comes_from(before, design.dependencies, approved), design.approvals_obey(before)
  claim design.approvals_obey(after)

  // An approved pair obeys the declared rules, so it agrees in whatever was dropped as determined.
  prove every each in design.approved { rule_allows(after, agreement(each.first, each.second)) }
}

// No earlier approval needs the suspect that was tried, and the question's own pair differs in it.
proof fn answering_allows_approved(design: Design, question: Question, after: Inquiry) {
  require after.blamed == question.inquiry.blamed, design.names == question.names
  require every field in question.inquiry.standing {
    field == question.tried or after.standing.has(field)
  }

  require every each in design.approved {
    rule.is_among(each, question.approved)
      or (each == question.pair and after.standing.has(question.tried))
  }

  claim design.approvals_obey(after)

  prove every each in design.approved { rule_allows(after, agreement(each.first, each.second)) }
}

proof fn closure_tries(design: Design, pair: Pair, inquiry: Inquiry, suspect: Size) {
  spec same = agreement(pair.first, pair.second)

  require is_whole(design.names, pair), all_permit(design.dependencies, same)
  require inquiry.needs(suspect, same), not has(same, suspect)
  require every other: FieldSet {
    if all_permit(design.dependencies, other) and inquiry.needs(suspect, other) {
      within(same, other)
    }
  }

  claim tries(pair, inquiry, suspect, design.names, design.rules)

  naming.all_mean_the_same(design.names, design.dependencies, design.rules, pair.first, pair.second)
}

// If two rows may differ in a field, then two of the table's do, and those hold only samples.
proof fn varying_have_two_samples(design: Design, same: FieldSet) {
  require same.size == design.names.size, all_permit(design.dependencies, same)
  claim every at, values in design.samples { same[at] or values.size >= 2 }

  pair = rule.pair_agreeing_in(same)
  naming.all_mean_the_same(design.names, design.dependencies, design.rules, pair.first, pair.second)
  prove every at, values in design.samples { same[at] or values.size >= 2 } by {
    constant = Rule { given: [], determines: design.names[at] }
    prove same[at] or not allows(design.names, constant, pair.first, pair.second)
  }
}
