// The proof that a rule which already follows can be told by its closure, and needs no new table.
part of armstrong

// `determined` is the closure of the rule's given fields.
proof fn closure_decides(
  design: Design,
  dependency: Dependency,
  added: Rule,
  determined: FieldSet,
) {
  require naming.is_named(design.names, dependency, added), determined.size == design.names.size
  require all_permit(design.dependencies, determined), not escapes(dependency.given, determined)
  require every same: FieldSet {
    if all_permit(design.dependencies, same) and not escapes(dependency.given, same) {
      within(determined, same)
    }
  }

  claim follows(design.names, added, design.rules) == determined[dependency.target]

  if determined[dependency.target] {
    prove every pair: rule.AnyPair {
      if pair.obeys(design.names, design.rules) {
        allows(design.names, added, pair.first, pair.second)
      }
    } by {
      naming.all_mean_the_same(
        design.names, design.dependencies, design.rules, pair.first, pair.second,
      )
    }
  } else {
    // Two rows that agree in just the closure obey the declared rules, and break this one.
    pair = rule.pair_agreeing_in(determined)
    prove pair.obeys(design.names, design.rules)
  }
}

// The same pairs are permitted with the rule as without it, so the gaps are the same too.
proof fn table_stays_exact(design: Design, dependency: Dependency, added: Rule) {
  require follows(design.names, added, design.rules)
  require every same: FieldSet {
    if all_permit(design.dependencies, same) { permits(dependency, same) }
  }

  claim is_armstrong(design.names, design.rules + [added], design.rows)
  claim shows_every_gap(design.rows, design.names.size, design.dependencies + [dependency])
}
