// Records the pairs of rows that could exist together.
part of armstrong

// Records that two rows could exist together, so that no later rule may forbid them. They may be
// from this table, an earlier one or real data.
pub fn Design.approve(edit self, pair: Pair) fails Problem {
  claim succeeds == (is_whole(@names, pair) and all_allow(@names, @rules, pair.first, pair.second))
  claim if not is_whole(@names, pair) {
    fails :wrong_width(width) and width == @names.size
  } else if not all_allow(@names, @rules, pair.first, pair.second) {
    fails :already_forbidden(broken) and @is_broken_by(broken, pair)
  }

  // The pair is recorded once, after the earlier ones, and nothing else is.
  claim if succeeds and not (old @approved).any(each => each.is_same_as(pair)) {
    @approved == old @approved + [pair]
  } else {
    identical(self, old self)
  }

  claim @differs_only_in_approvals(old self)

  @check_is_possible(pair)
  @index.add_approval(edit @approved, pair)
}

// Takes back an approval, and returns false if the pair hadn't been approved.
pub fn Design.withdraw(edit self, pair: Pair) -> Bool {
  claim result == (old @approved).any(each => each.is_same_as(pair))
  claim @approved == (old @approved).filter(each => not each.is_same_as(pair))
  claim @differs_only_in_approvals(old self)

  @index.remove_approval(edit @approved, pair)
}

fn Design.check_is_possible(self, pair: Pair) fails Problem {
  claim succeeds == (is_whole(@names, pair) and all_allow(@names, @rules, pair.first, pair.second))
  claim if not is_whole(@names, pair) {
    fails :wrong_width(width) and width == @names.size
  } else if not all_allow(@names, @rules, pair.first, pair.second) {
    fails :already_forbidden(broken) and @is_broken_by(broken, pair)
  }

  if pair.first.size != @names.size or pair.second.size != @names.size {
    fail :wrong_width(@names.size)
  }

  if @rules.first_where(each => each.forbids(@names, pair.first, pair.second)) is some(broken) {
    fail :already_forbidden(broken)
  }
}

// Returns the fields in which each approved pair agrees. Whether a rule allows the pair depends on
// nothing else.
fn Design.approved_agreements(self) -> List<FieldSet> {
  claim are_agreements(result, @approved)

  @approved.map(pair => agreed_fields(pair.first, pair.second))
}

spec fn are_agreements(sets: [List<Bool>], pairs: [Pair]) -> Bool {
  sets.size == pairs.size
    and every at, pair in pairs { sets[at] == agreement(pair.first, pair.second) }
}

pub spec fn Design.is_broken_by(self, declared: Rule, pair: Pair) -> Bool {
  @rules.has(declared) and not allows(@names, declared, pair.first, pair.second)
}

pub spec fn Design.differs_only_in_approvals(self, before: Design) -> Bool {
  @differs_only_in_data(before) and @samples == before.samples
}

pub spec fn Design.allows_approved(self, asked: Rule) -> Bool {
  every pair in @approved { allows(@names, asked, pair.first, pair.second) }
}
