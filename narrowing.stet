// Narrows a wrong pair down to the rule behind it, by showing the designer more pairs. The fields
// in which its rows agree are the suspects, and each in turn is either dropped or kept.
part of armstrong

// The finished rule is that the kept suspects determine the blamed field.
pub type Step = question(Question) | finished(Rule)

// Asks whether two rows that differ in one more suspect should still agree in the blamed field.
pub type Question {
  pub readonly pair: Pair,
  // The fields in which the rows agree, in order.
  pub readonly shared: List<Text>,
  // The suspect that's being tried.
  pub readonly suspect: Text,
  pub readonly blamed: Text,
  // The pair that the narrowing started from.
  pub readonly rejected: Pair,
  inquiry: Inquiry,
  tried: Size,
  // What the design had when this was asked.
  names: List<Text>,
  rules: List<Rule>,
  approved: List<Pair>,
  corrections: List<Correction>,
}
  claim is_whole(@names, @rejected) and is_narrowing(@inquiry, @names, @rules, @rejected)
  claim @inquiry.untried.has(@tried)
  claim @names.get(@tried) == @suspect and @names.get(@inquiry.blamed) == @blamed
  claim are_distinct(@names)
  claim @shared == @names.filter(name => agree_on(@names, name, @pair.first, @pair.second))
  claim tries(@pair, @inquiry, @tried, @names, @rules)
  claim every each in @approved {
    not @inquiry.needs(@tried, agreement(each.first, each.second))
  }

pub type Answer =
  // The blamed field should be the same here too. The suspect is dropped.
  | still_wrong
  // These rows could exist together. The suspect is kept, and the pair is approved.
  | fine
  // The blamed field could differ, whatever else is wrong. The suspect is kept.
  | may_differ

// Starts to narrow a pair whose rows should have been the same in the `blamed` field.
pub fn Design.narrow(self, pair: Pair, blamed: Text) -> Step fails Problem {
  claim if not is_whole(@names, pair) {
    fails :wrong_width(width) and width == @names.size
  } else if not all_allow(@names, @rules, pair.first, pair.second) {
    fails :already_forbidden(broken) and @is_broken_by(broken, pair)
  } else if not @names.has(blamed) {
    fails :unknown_field(name) and name == blamed
  } else if agree_on(@names, blamed, pair.first, pair.second) {
    fails :already_same(name) and name == blamed
  } else if any each in @approved { @blocks_blame(each, pair, blamed) } {
    fails :cannot_blame(name, shields) and name == blamed and every each: Pair {
      shields.has(each) == (@approved.has(each) and @blocks_blame(each, pair, blamed))
    }
  } else {
    succeeds and @is_fair_step(result, pair, blamed)
  }

  claim if succeeds {
    every truth: List<Rule> {
      if @is_true_of(truth) and @is_true_blame(pair, blamed, truth) { @is_on_track(result, truth) }
    }
  }

  @check_is_possible(pair)
  target = naming.position(@names, blamed)
  if pair.first[target] == pair.second[target] { fail :already_same(blamed) }

  suspects = members(agreed_fields(pair.first, pair.second))
  widest = Dependency { given: suspects, target }
  shields = @approved.filter(each => widest.forbids(agreed_fields(each.first, each.second)))
  if not shields.is_empty() { fail :cannot_blame(blamed, shields) }

  inquiry = Inquiry { blamed: target, standing: suspects, untried: suspects }
  prove every truth: List<Rule> {
    if @is_true_blame(pair, blamed, truth) { is_right(inquiry, @names, truth) }
  } by {
    true_blame_is_right(self, pair, inquiry, truth)
  }

  @next_step(pair, inquiry)
}

// Answers a question, and returns the next step. Only `:fine` changes the design.
pub fn Design.answer(edit self, question: Question, answer: Answer) -> Step fails Problem {
  claim if (old self).is_current(question) {
    succeeds and @is_fair_step(result, question.rejected, question.blamed)
  } else {
    fails :out_of_date
  }

  claim if succeeds and answer is :fine {
    @approved == old @approved + [question.pair]
  } else {
    identical(self, old self)
  }

  claim @differs_only_in_approvals(old self)

  // This question's suspect never comes up again, and nor does one that was tried before it.
  claim if succeeds and result is :question(next) {
    every name: Text {
      if next.is_untried(name) { question.is_untried(name) and name != question.suspect }
    }
  }

  claim if succeeds {
    every truth: List<Rule> {
      if (old self).is_true_of(truth)
          and @is_on_track(:question(question), truth)
          and question.is_true_answer(answer, truth) {
        @is_true_of(truth) and @is_on_track(result, truth)
      }
    }
  }

  is_unchanged = @names == question.names
    and @rules == question.rules
    and @corrections == question.corrections
    and are_same_pairs(@approved, question.approved)
  if not is_unchanged { fail :out_of_date }

  var inquiry = copy question.inquiry
  match answer {
    :still_wrong => inquiry.drop(question.tried)
    :fine | :may_differ => inquiry.keep(question.tried)
  }

  prove every truth: List<Rule> {
    if @is_true_of(truth)
        and is_right(question.inquiry, @names, truth)
        and question.is_true_answer(answer, truth) {
      is_right(inquiry, @names, truth)
    }
  } by {
    if answer is :still_wrong {
      true_drop_is_right(question, inquiry, truth)
    } else {
      true_keep_is_right(question, answer, inquiry, truth)
    }
  }

  if answer is :fine { @approve(question.pair) }

  // The package's own proof can do without this, but an importer's can't.
  proof answering_allows_approved(self, question, inquiry)
  @next_step(question.rejected, inquiry)
}

fn Design.next_step(self, rejected: Pair, take inquiry: Inquiry) -> Step {
  proved require is_whole(@names, rejected) and is_narrowing(inquiry, @names, @rules, rejected)
  proved require @approvals_obey(inquiry)
  claim @is_fair_step(result, rejected, @names[(old inquiry).blamed])
  claim if result is :question(next) {
    every field in next.inquiry.untried { (old inquiry).untried.has(field) }
  }

  claim every truth: List<Rule> {
    if @is_true_of(truth) and is_right(old inquiry, @names, truth) { @is_on_track(result, truth) }
  }

  spec before = inquiry
  approved = @approved_agreements()
  next = inquiry.advance(@dependencies, approved, @names.size)

  // The steps that need no question keep the rule fair to the approvals, and true if it was.
  proof advancing_allows_approved(self, before, inquiry, approved)
  prove every truth: List<Rule> {
    if @is_true_of(truth) and is_right(before, @names, truth) { is_right(inquiry, @names, truth) }
  } by {
    advancing_is_right(self, before, inquiry, approved, truth)
  }

  tried = next else {
    found = naming.named(@names, inquiry.rule())
    proof fair_is_remedy(self, rejected, approved, inquiry.rule(), found)
    prove every truth: List<Rule> {
      if is_right(inquiry, @names, truth) { is_least(@names, found, truth) }
    } by {
      finished_is_least(@names, inquiry, found, truth)
    }

    return :finished(found)
  }

  :question(@question_about(tried, rejected, inquiry))
}

fn Design.question_about(self, tried: Size, rejected: Pair, inquiry: Inquiry) -> Question {
  proved require is_whole(@names, rejected) and is_narrowing(inquiry, @names, @rules, rejected)
  proved require inquiry.can_ask(tried, @dependencies)
  proved require every each in @approved {
    not inquiry.needs(tried, agreement(each.first, each.second))
  }

  claim @is_fair_step(:question(result), rejected, @names[inquiry.blamed])
  claim result.inquiry == inquiry

  same = closure(@dependencies, inquiry.others(tried), @names.size)
  proof naming.all_mean_the_same(@names, @dependencies, @rules, rejected.first, rejected.second)
  pair = @agreeing_in(same, rejected)
  proof closure_tries(self, pair, inquiry, tried)
  Question {
    pair,
    shared: @shared_by(pair),
    suspect: @names[tried],
    blamed: @names[inquiry.blamed],
    rejected,
    inquiry,
    tried,
    names: @names,
    rules: @rules,
    approved: @approved,
    corrections: @corrections,
  }
}

// Changes the second row, so that the pair agrees in just `same`.
fn Design.agreeing_in(self, same: FieldSet, pair: Pair) -> Pair {
  proved require is_whole(@names, pair) and within(same, agreement(pair.first, pair.second))
  proved require same.size == @names.size and all_permit(@dependencies, same)
  claim is_whole(@names, result) and agreement(result.first, result.second) == same
  claim @is_made_from(result, pair)

  proof varying_have_two_samples(self, same)
  second = List.filled_by(@names.size, field => {
    value = pair.second[field]
    if same[field] or value != pair.first[field] { return value }

    // The field isn't constant, so the table already took two of its samples.
    samples = @samples[field]
    if samples[0] != value { samples[0] } else { samples[1] }
  })

  Pair { first: pair.first, second }
}

// Whether an approved pair agrees in every suspect of the rejected one, and differs in `blamed`.
pub spec fn Design.blocks_blame(self, approved: Pair, rejected: Pair, blamed: Text) -> Bool {
  within(agreement(rejected.first, rejected.second), agreement(approved.first, approved.second))
    and not agree_on(@names, blamed, approved.first, approved.second)
}

pub spec fn Design.is_current(self, question: Question) -> Bool {
  @names == question.names
    and @rules == question.rules
    and @corrections == question.corrections
    and are_among(@approved, question.approved)
    and are_among(question.approved, @approved)
}

pub spec fn Design.is_corrected_since(self, question: Question) -> Bool {
  question.corrections.size < @corrections.size
}

pub spec fn Question.is_untried(self, name: Text) -> Bool {
  any field in @inquiry.untried { @names.get(field) == name }
}

// A finished rule forbids the rejected pair, and allows every approved one.
pub spec fn Design.is_fair_step(self, step: Step, rejected: Pair, blamed: Text) -> Bool {
  match step {
    :finished(found) => found.determines == blamed and @is_remedy(found, rejected)
    :question(question) => question.rejected == rejected
      and question.blamed == blamed
      and question.is_untried(question.suspect)
      and @is_current(question)
      and @is_worth_asking(question)
      and @is_made_from(question.pair, rejected)
  }
}

// Whether the rows obey the declared rules, differ in a suspect and in the blamed field, and don't
// agree in the same fields as an approved pair.
pub spec fn Design.is_worth_asking(self, question: Question) -> Bool {
  Pair { first, second } = question.pair
  is_whole(@names, question.pair)
    and all_allow(@names, @rules, first, second)
    and (every each in @approved {
      agreement(each.first, each.second) != agreement(first, second)
    })
    and question.shared == @names.filter(name => agree_on(@names, name, first, second))
    and agree_on(@names, question.suspect, question.rejected.first, question.rejected.second)
    and not agree_on(@names, question.suspect, first, second)
    and not agree_on(@names, question.blamed, first, second)
}

// Whether `asked` is `rejected`, but for values of its second row that agreed and are now the first
// sample that differs.
pub spec fn Design.is_made_from(self, asked: Pair, rejected: Pair) -> Bool {
  asked.first == rejected.first
    and asked.second.size == @names.size
    and every at, value in asked.second {
      rejected.second.get(at) == value
        or (rejected.second.get(at) == rejected.first.get(at)
          and @samples[at].first_where(sample => rejected.first.get(at) != sample) == value)
    }
}

// Whether `truth` includes the declared rules, and allows every approved pair.
pub spec fn Design.is_true_of(self, truth: [Rule]) -> Bool {
  (every declared in @rules { truth.has(declared) })
    and every each in @approved { all_allow(@names, truth, each.first, each.second) }
}

pub spec fn Design.is_true_blame(self, rejected: Pair, blamed: Text, truth: [Rule]) -> Bool {
  suspects = @names.filter(name => agree_on(@names, name, rejected.first, rejected.second))
  follows(@names, Rule { given: suspects, determines: blamed }, truth)
}

pub spec fn Question.is_true_answer(self, answer: Answer, truth: [Rule]) -> Bool {
  match answer {
    :still_wrong => follows(@names, Rule { given: @shared, determines: @blamed }, truth)
    :fine => all_allow(@names, truth, @pair.first, @pair.second)
    :may_differ => not follows(@names, Rule { given: @shared, determines: @blamed }, truth)
  }
}

pub spec fn Design.is_on_track(self, step: Step, truth: [Rule]) -> Bool {
  match step {
    :finished(found) => is_least(@names, found, truth)
    :question(question) => is_right(question.inquiry, @names, truth)
  }
}

// Whether a rule follows from `truth`, and wouldn't without any one of its given fields.
pub spec fn is_least(names: [Text], found: Rule, truth: [Rule]) -> Bool {
  follows(names, found, truth) and every dropped in found.given {
    not follows(names, Rule { ..found, given: found.given.filter(name => name != dropped) }, truth)
  }
}

Question is Shown {
  fn text(self) -> Text {
    alike = if @shared.is_empty() {
      "have nothing in common, not even {@suspect}"
    } else {
      "have the same {@shared.join(", ")}, but not the same {@suspect}"
    }

    with_controls_escaped("{@pair} {alike}. Should they still have the same {@blamed}?")
  }
}
