// Laws about several calls. This file is only here for its proofs, and users can't import it.
import ./armstrong {
  Answer, Design, Field, Pair, Question, Rule, closed_of, is_least, names_of, samples_of,
}
import ./core/demand { are_supplied, counted, supplying_meets }
import ./core/dependency { Dependency }
import ./core/naming
import ./core/rule { are_distinct }

// After a shortage, adding samples until each field has what it asked for lets the rule be adopted.
pub fn adopt_after_supplying(
  edit design: Design,
  added: Rule,
  supplies: [Field],
) -> ProofOnly<Bool> {
  claim result

  design.adopt(added) catch e {
    :too_few_samples(lacking) = e else return proof_only(true)
    spec before = design
    for supply in supplies {
      // The rules stay as they were, so the second try makes the same attempts as the first.
      invariant design.has_only_gained_samples(before)

      design.add_samples(supply.name, supply.samples) catch _ {}
    }

    prove every numbered: List<Dependency> {
      if demand.is_due(lacking, design.names, before.samples, design.closed, numbered)
          and are_supplied(lacking, design.names, design.samples) {
        demand.can_be_met(counted(design.samples), numbered)
      }
    } by {
      supplying_meets(
        lacking, design.names, before.samples, design.samples, design.closed, numbered,
      )
    }

    design.adopt(added) catch _ {
      return proof_only(not are_supplied(lacking, design.names, design.samples))
    }
  }

  proof_only(true)
}

// After a shortage, a design can be made from any fields that have what it asked for, and are
// otherwise no worse supplied.
pub fn new_after_supplying(fields: [Field], rules: [Rule], refilled: [Field]) -> ProofOnly<Bool> {
  proved require are_no_poorer(refilled, fields)
  claim result

  _ = Design.new(fields, rules) catch e {
    :too_few_samples(lacking) = e else return proof_only(true)
    spec numbered = naming.all_numbered(names_of(fields), rules)
    proof supplying_meets(
      lacking,
      names_of(fields),
      samples_of(fields),
      samples_of(refilled),
      closed_of(fields),
      numbered,
    )
    _ = Design.new(refilled, rules) catch _ {
      return proof_only(not are_supplied(lacking, names_of(refilled), samples_of(refilled)))
    }
  }

  proof_only(true)
}

// More samples never lose a table.
pub fn new_with_more_samples(fields: [Field], rules: [Rule], refilled: [Field]) -> Bool {
  proved require are_no_poorer(refilled, fields)
  claim result

  _ = Design.new(fields, rules) catch _ { return true }
  spec numbered = naming.all_numbered(names_of(fields), rules)
  proof demand.more_never_hurts(
    counted(samples_of(fields)),
    counted(samples_of(refilled)),
    numbered,
  )
  _ = Design.new(refilled, rules) catch _ { return false }
  true
}

// If a shortage names a closed field, then no samples in the open fields would make a design.
pub fn new_after_closed_is_named(fields: [Field], rules: [Rule], refilled: [Field]) -> Bool {
  proved require names_of(refilled) == names_of(fields)
  proved require every at, field in fields {
    if field.is_closed { refilled[at].samples == field.samples }
  }

  claim result

  _ = Design.new(fields, rules) catch e {
    :too_few_samples(lacking) = e else return true
    if fields.any(field => field.is_closed and lacking.any(each => each.field == field.name)) {
      spec closed = closed_of(fields)
      proof marks_are_found(fields)
      prove demand.spares_closed(
        counted(samples_of(refilled)),
        counted(samples_of(fields)),
        demand.flags(names_of(fields), closed),
      )
      prove every count in counted(samples_of(refilled)) { 0 <= count <= Size.max_items() }
      _ = Design.new(refilled, rules) catch _ { return true }
      return false
    }
  }

  true
}

// Nor would they let a rule be adopted.
pub fn adopt_after_closed_is_named(edit design: Design, added: Rule, supplies: [Field]) -> Bool {
  proved require every supply in supplies { not design.closed.has(supply.name) }
  claim result

  design.adopt(added) catch e {
    :too_few_samples(lacking) = e else return true
    if not lacking.any(each => design.closed.has(each.field)) { return true }

    spec before = design
    for supply in supplies {
      invariant every at, name in design.names {
        if design.closed.has(name) { design.samples[at] == before.samples[at] }
      }

      design.add_samples(supply.name, supply.samples) catch _ {}
    }

    design.adopt(added) catch _ { return true }
    return false
  }

  true
}

// Whatever is answered, no answer is refused, each question is worth asking, no suspect gets two,
// and the finished rule forbids the pair and allows all that are approved by then.
pub fn narrow_with_any_answers(
  edit design: Design,
  pair: Pair,
  blamed: Text,
  answers: [Answer],
) -> ProofOnly<Bool> {
  claim result

  var step = design.narrow(pair, blamed) catch _ { return proof_only(true) }
  var asked = Set<Text>()
  for answer in answers {
    invariant design.is_fair_step(step, pair, blamed)
    invariant if step is :question(next) {
      every name: Text { not (asked.has(name) and next.is_untried(name)) }
    }

    :question(question) = step else break
    if asked.has(question.suspect) { return proof_only(false) }
    asked.add(question.suspect)
    step = design.answer(question, answer) catch _ { return proof_only(false) }
  }

  proof_only(
    match step {
      :question(question) => design.is_worth_asking(question)
      :finished(found) => design.is_remedy(found, pair)
    }
  )
}

// If the approvals, the blame and every answer are true of some rules, then the finished rule
// follows from those, and has no needless field.
pub fn narrow_with_true_answers(
  edit design: Design,
  pair: Pair,
  blamed: Text,
  answers: [Answer],
  truth: [Rule],
) -> ProofOnly<Bool> {
  claim result

  spec var is_true = design.is_true_of(truth) and design.is_true_blame(pair, blamed, truth)
  var step = design.narrow(pair, blamed) catch _ { return proof_only(true) }
  for answer in answers {
    invariant if is_true { design.is_true_of(truth) and design.is_on_track(step, truth) }

    :question(question) = step else break
    spec is_true = is_true and question.is_true_answer(answer, truth)
    step = design.answer(question, answer) catch _ { return proof_only(true) }
  }

  :finished(found) = step else return proof_only(true)
  proof_only(not is_true or is_least(design.names, found, truth))
}

// Whatever corrections are asked for after a question, its answer is refused just if one of them
// changed something. It's no matter if a later one changed that back.
pub fn answer_after_corrections(
  edit design: Design,
  question: Question,
  requests: [(Text, Text, Text)],
  answer: Answer,
) -> Bool {
  proved require design.is_current(question)
  claim result

  var is_changed = false
  for (name, wrong, right) in requests {
    invariant if is_changed {
      design.is_corrected_since(question)
    } else {
      design.is_current(question)
    }

    design.correct(name, wrong, right) catch _ { continue }
    is_changed = is_changed or wrong != right
  }

  _ = design.answer(question, answer) catch e { return is_changed and e is :out_of_date }
  not is_changed
}

proof fn marks_are_found(fields: [Field]) {
  require are_distinct(names_of(fields))
  claim every at, field in fields {
    demand.flags(names_of(fields), closed_of(fields))[at] == field.is_closed
  }
}

spec fn are_no_poorer(refilled: [Field], fields: [Field]) -> Bool {
  names_of(refilled) == names_of(fields)
    and every at, values in samples_of(fields) { values.size <= samples_of(refilled)[at].size }
}
