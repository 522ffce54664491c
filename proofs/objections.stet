// Lemmas that carry the claims about proposals from numbered fields over to named ones.
part of armstrong

proof fn fair_is_remedy(
  design: Design,
  pair: Pair,
  approved: [List<Bool>],
  numbered: Dependency,
  named: Rule,
) {
  require are_agreements(approved, design.approved), is_whole(design.names, pair)
  require naming.is_named(design.names, numbered, named)
  require proposals.is_fair(numbered, agreement(pair.first, pair.second), approved)
  claim design.is_remedy(named, pair)

  naming.means_the_same(design.names, numbered, named, pair.first, pair.second)
}

proof fn remedies_are_found(
  design: Design,
  pair: Pair,
  approved: [List<Bool>],
  candidates: [proposals.Candidate],
) {
  require are_agreements(approved, design.approved), is_whole(design.names, pair)
  require every target in 0..design.names.size {
    if proposals.can_be_blamed(target, agreement(pair.first, pair.second), approved) {
      any candidate in candidates {
        candidate.is_cautious and candidate.dependency.target == target
      }
    }
  }

  claim every remedy: Rule {
    if design.is_remedy(remedy, pair) {
      any candidate in candidates {
        candidate.is_cautious and design.names.get(candidate.dependency.target) == remedy.determines
      }
    }
  }

  prove every remedy: Rule {
    if design.is_remedy(remedy, pair) {
      any candidate in candidates {
        candidate.is_cautious and design.names.get(candidate.dependency.target) == remedy.determines
      }
    }
  } by {
    if design.names.find(remedy.determines) is some(target) {
      remedy_target_can_be_blamed(design, pair, approved, remedy, target)
    }
  }
}

proof fn remedy_target_can_be_blamed(
  design: Design,
  pair: Pair,
  approved: [List<Bool>],
  remedy: Rule,
  target: Size,
) {
  require are_agreements(approved, design.approved), is_whole(design.names, pair)
  require design.is_remedy(remedy, pair),
    target < design.names.size,
    design.names[target] == remedy.determines
  claim proposals.can_be_blamed(target, agreement(pair.first, pair.second), approved)
}

proof fn determining_all_is_cautious(
  design: Design,
  pair: Pair,
  numbered: Dependency,
  named: Rule,
) {
  require is_whole(design.names, pair), naming.is_named(design.names, numbered, named)
  require proposals.determines_all(
    design.dependencies,
    numbered.given,
    agreement(pair.first, pair.second),
  )
  claim design.is_cautious(named, pair)

  prove every missing: Rule {
    if missing.determines == named.determines
        and not allows(design.names, missing, pair.first, pair.second) {
      follows(design.names, named, design.rules + [missing])
    }
  } by {
    prove every other: rule.AnyPair {
      if other.obeys(design.names, design.rules + [missing]) {
        allows(design.names, named, other.first, other.second)
      }
    } by {
      prove allows(design.names, missing, other.first, other.second)
      naming.all_mean_the_same(
        design.names, design.dependencies, design.rules, other.first, other.second,
      )
    }
  }
}

proof fn shields_suffice(design: Design, pair: Pair, approved: [List<Bool>], shields: [Pair]) {
  require are_agreements(approved, design.approved), is_whole(design.names, pair)
  require every target in 0..design.names.size {
    not proposals.can_be_blamed(target, agreement(pair.first, pair.second), approved)
  }

  require every each: Pair {
    shields.has(each) == (design.approved.has(each) and is_shield(each, pair))
  }

  claim design.are_shields(shields, pair)

  prove every target in 0..design.names.size {
    if pair.first[target] != pair.second[target] {
      any each in shields { each.first[target] != each.second[target] }
    }
  } by {
    prove not proposals.can_be_blamed(target, agreement(pair.first, pair.second), approved)
  }

  prove every asked: Rule {
    if not allows(design.names, asked, pair.first, pair.second) {
      any each in shields { not allows(design.names, asked, each.first, each.second) }
    }
  }
}
