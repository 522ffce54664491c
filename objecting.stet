// Proposes rules that would forbid a wrong pair, without asking any questions.
part of armstrong

// A rule that would forbid a rejected pair. A cautious one forbids the least: it's true if any rule
// that determines the same field is to blame. The others are bolder, and may need fewer rounds.
pub data Proposal { rule: Rule, is_cautious: Bool }

// Proposes rules that would forbid a pair: every cautious one, and then up to `limit` bold ones,
// shortest first. Nothing changes until one of them is adopted.
pub fn Design.object_to(self, pair: Pair, limit: Limit = 100) -> List<Proposal> fails Problem {
  // Every proposal forbids the pair, and allows all that were approved.
  claim if succeeds {
    not result.is_empty() and every proposal in result { @is_remedy(proposal.rule, pair) }
  }

  // If any rule could do that, then a cautious one that determines the same field is proposed.
  claim if is_whole(@names, pair) and all_allow(@names, @rules, pair.first, pair.second) {
    every remedy: Rule {
      if @is_remedy(remedy, pair) {
        succeeds and any proposal in result {
          proposal.is_cautious and proposal.rule.determines == remedy.determines
        }
      }
    }
  }

  // A cautious one is true if its field is to blame. They come first, and no field has two.
  claim if succeeds {
    every at, proposal in result {
      if proposal.is_cautious {
        @is_cautious(proposal.rule, pair) and every earlier in result[..at] {
          earlier.is_cautious and earlier.rule.determines != proposal.rule.determines
        }
      }
    }
  }

  claim if succeeds { result.count(proposal => not proposal.is_cautious) <= limit }

  claim if not is_whole(@names, pair) {
    fails :wrong_width(width) and width == @names.size
  } else if not all_allow(@names, @rules, pair.first, pair.second) {
    fails :already_forbidden(broken) and @is_broken_by(broken, pair)
  } else {
    succeeds or (fails :cannot_forbid(shields) and @are_shields(shields, pair))
  }

  @check_is_possible(pair)
  rejected = agreed_fields(pair.first, pair.second)
  approved = @approved_agreements()
  candidates = proposals.find(@dependencies, rejected, approved, limit)
  proof remedies_are_found(self, pair, approved, candidates)
  if candidates.is_empty() {
    shields = @approved.filter(each => stands_in_the_way(each, rejected))
    proof shields_suffice(self, pair, approved, shields)
    fail :cannot_forbid(shields)
  }

  rules = candidates.map(each => naming.named(@names, each.dependency))
  prove every at, each in rules { @is_remedy(each, pair) } by {
    fair_is_remedy(self, pair, approved, candidates[at].dependency, each)
  }

  prove every at, each in rules {
    if candidates[at].is_cautious { @is_cautious(each, pair) }
  } by {
    determining_all_is_cautious(self, pair, candidates[at].dependency, each)
  }

  List.filled_by(rules.size, at => Proposal {
    rule: rules[at],
    is_cautious: candidates[at].is_cautious,
  })
}

// Whether an approved pair agrees wherever the rejected one does, and so shields it from the rules
// for some field in which both differ.
fn stands_in_the_way(approved: Pair, rejected: [Bool]) -> Bool {
  proved require approved.first.size == approved.second.size

  approved.first != approved.second
    and is_within(rejected, agreed_fields(approved.first, approved.second))
}

pub spec fn Design.is_remedy(self, asked: Rule, rejected: Pair) -> Bool {
  is_known(@names, asked)
    and not allows(@names, asked, rejected.first, rejected.second)
    and @allows_approved(asked)
}

// Whether `proposed` is true whichever rule is missing, if that determines the same field and
// forbids the rejected pair.
pub spec fn Design.is_cautious(self, proposed: Rule, rejected: Pair) -> Bool {
  every missing: Rule {
    if missing.determines == proposed.determines
        and not allows(@names, missing, rejected.first, rejected.second) {
      follows(@names, proposed, @rules + [missing])
    }
  }
}

// Whether `shields` are the approved pairs that stand in the way of an objection, so that any rule
// which forbade the rejected pair would forbid one of them.
pub spec fn Design.are_shields(self, shields: [Pair], rejected: Pair) -> Bool {
  (every pair: Pair {
    shields.has(pair) == (@approved.has(pair) and is_shield(pair, rejected))
  })
    and shields.is_empty() == (rejected.first == rejected.second)
    and every asked: Rule {
      if not allows(@names, asked, rejected.first, rejected.second) {
        any pair in shields { not allows(@names, asked, pair.first, pair.second) }
      }
    }
}

pub spec fn is_shield(pair: Pair, rejected: Pair) -> Bool {
  pair.first != pair.second
    and within(agreement(rejected.first, rejected.second), agreement(pair.first, pair.second))
}
