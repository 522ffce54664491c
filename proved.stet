// Laws about several calls. This file is only here for its proofs, and users can't import it.
import ./armstrong { Design, Field, Rule, without_repeats }
import ./core/demand { are_supplied, counted, supplying_meets }
import ./core/dependency { Dependency }
import ./core/naming

// After a shortage, adding samples until each field has what it asked for lets the rule be adopted.
pub fn adopt_after_supplying(
  edit design: Design,
  added: Rule,
  supplies: [Field],
) -> ProofOnly<Bool> {
  claim result

  design.adopt(added) catch e {
    :too_few_samples(lacking) = e else return proof_only(true)
    spec before = design
    for supply in supplies {
      // The rules stay as they were, so the second try makes the same attempts as the first.
      invariant design.has_only_gained_samples(before)

      design.add_samples(supply.name, supply.samples) catch _ {}
    }

    prove every numbered: List<Dependency> {
      if demand.is_due(lacking, design.names, before.samples, design.closed, numbered)
          and are_supplied(lacking, design.names, design.samples) {
        demand.can_be_met(counted(design.samples), numbered)
      }
    } by {
      supplying_meets(
        lacking, design.names, before.samples, design.samples, design.closed, numbered,
      )
    }

    design.adopt(added) catch _ {
      return proof_only(not are_supplied(lacking, design.names, design.samples))
    }
  }

  proof_only(true)
}

// After a shortage, a design can be made from any fields that have what it asked for, and are
// otherwise no worse supplied.
pub fn new_after_supplying(fields: [Field], rules: [Rule], refilled: [Field]) -> ProofOnly<Bool> {
  proved require are_no_poorer(refilled, fields)
  claim result

  _ = Design.new(fields, rules) catch e {
    :too_few_samples(lacking) = e else return proof_only(true)
    _ = Design.new(refilled, rules) catch _ {
      return proof_only(not are_supplied(lacking, names_of(refilled), samples_of(refilled)))
    }
  }

  proof_only(true)
}

// More samples never lose a table.
pub fn new_with_more_samples(fields: [Field], rules: [Rule], refilled: [Field]) -> Bool {
  proved require are_no_poorer(refilled, fields)
  claim result

  _ = Design.new(fields, rules) catch _ { return true }
  spec numbered = naming.all_numbered(names_of(fields), rules)
  proof demand.more_never_hurts(
    counted(samples_of(fields)),
    counted(samples_of(refilled)),
    numbered,
  )
  _ = Design.new(refilled, rules) catch _ { return false }
  true
}

spec fn names_of(fields: [Field]) -> [Text] { fields.map(field => field.name) }

spec fn samples_of(fields: [Field]) -> [List<Text>] {
  fields.map(field => without_repeats(field.samples))
}

spec fn are_no_poorer(refilled: [Field], fields: [Field]) -> Bool {
  names_of(refilled) == names_of(fields)
    and every at, values in samples_of(fields) { values.size <= samples_of(refilled)[at].size }
}
