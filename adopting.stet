// Adds a rule to a design that already has a table.
part of armstrong

// Declares another rule, and rebuilds the table. If the samples are too few for that, and the rule
// already follows, the table stays as it is.
pub fn Design.adopt(edit self, added: Rule) fails Problem {
  claim if succeeds {
    @rules == old @rules + [added] and identical(self, Design {
      ..old self,
      rules: @rules,
      dependencies: @dependencies,
      rows: @rows,
    })
  } else {
    identical(self, old self)
  }

  // A rule that already follows is never refused.
  claim if is_known(@names, added) and follows(@names, added, old @rules) { succeeds }

  // Only a shortage can stop a rule that allows every approved pair.
  claim if not is_known(@names, added) {
    fails :unknown_field(name) and is_unknown_in(@names, added, name)
  } else if not @allows_approved(added) {
    fails :forbids_approved(pair)
      and @approved.has(pair)
      and not allows(@names, added, pair.first, pair.second)
  } else {
    numbered = old @dependencies + [naming.numbered(@names, added)]
    if can_be_met(counted(@samples), numbered) {
      succeeds
    } else if follows(@names, added, old @rules) {
      succeeds and @rows == old @rows
    } else {
      fails :too_few_samples(lacking)
        and are_real(lacking, @names, @samples)
        and is_due(lacking, @names, @samples, @closed, numbered)
    }
  }

  // Ample samples always make a short table, and plenty in some fields lets the rest do with two.
  claim if is_known(@names, added) and @allows_approved(added) {
    numbered = old @dependencies + [naming.numbered(@names, added)]
    all_gaps = gaps.find(@names.size, numbered)
    (if are_ample(counted(@samples), all_gaps) { succeeds and @rows.size <= 1 + all_gaps.size })
      and if are_two_enough(counted(@samples), all_gaps.size, numbered) { succeeds }
  }

  dependency = naming.numbered(@names, added)
  if @approved.first_where(pair => added.forbids(@names, pair.first, pair.second)) is some(pair) {
    fail :forbids_approved(pair)
  }

  dependencies = @dependencies + [dependency]
  @rows = table.build(@names, @samples, @closed, dependencies) catch e {
    // A merge can leave fewer samples than a new table needs, though the old one is still right.
    if not @already_implies(dependency) { fail e }
    proof table_stays_exact(self, dependency, added)
    @rows
  }

  @dependencies = dependencies
  @rules.push(added)
}

// Whether a dependency follows from the declared rules.
fn Design.already_implies(self, dependency: Dependency) -> Bool {
  proved require is_about(dependency, @names.size)
  claim every asked: Rule {
    if naming.is_named(@names, dependency, asked) { result == follows(@names, asked, @rules) }
  }

  claim if result {
    every same: FieldSet {
      if all_permit(@dependencies, same) { permits(dependency, same) }
    }
  }

  determined = closure(@dependencies, dependency.given, @names.size)
  prove every asked: Rule {
    if naming.is_named(@names, dependency, asked) {
      determined[dependency.target] == follows(@names, asked, @rules)
    }
  } by {
    closure_decides(self, dependency, asked, determined)
  }

  determined[dependency.target]
}
