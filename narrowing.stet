// Narrows a wrong pair down to the rule behind it, by showing the designer more pairs. The fields
// in which its rows agree are the suspects, and each in turn is either dropped or kept.
part of armstrong

// The finished rule is that the kept suspects determine the blamed field.
pub type Step = question(Question) | finished(Rule)

// Asks whether two rows that differ in one more suspect should still agree in the blamed field.
pub type Question {
  pub readonly pair: Pair,
  // The fields in which the rows agree, in order.
  pub readonly shared: List<Text>,
  // The suspect that's being tried.
  pub readonly suspect: Text,
  pub readonly blamed: Text,
  // The pair that the narrowing started from.
  pub readonly rejected: Pair,
  inquiry: Inquiry,
  tried: Size,
  // What the design had when this was asked.
  names: List<Text>,
  rules: List<Rule>,
  approved: List<Pair>,
}

pub type Answer =
  // The blamed field should be the same here too. The suspect is dropped.
  | still_wrong
  // These rows could exist together. The suspect is kept, and the pair is approved.
  | fine
  // The blamed field could differ, whatever else is wrong. The suspect is kept.
  | may_differ

// Starts to narrow a pair whose rows should have been the same in the `blamed` field.
pub fn Design.narrow(self, pair: Pair, blamed: Text) -> Step fails Problem {
  @check_is_possible(pair)
  target = naming.position(@names, blamed)
  if pair.first[target] == pair.second[target] { fail :already_same(blamed) }

  suspects = members(agreed_fields(pair.first, pair.second))
  widest = Dependency { given: suspects, target }
  shields = @approved.filter(each => widest.forbids(agreed_fields(each.first, each.second)))
  if not shields.is_empty() { fail :cannot_blame(blamed, shields) }

  @next_step(pair, Inquiry { blamed: target, standing: suspects, untried: suspects })
}

// Answers a question, and returns the next step. Only `:fine` changes the design.
pub fn Design.answer(edit self, question: Question, answer: Answer) -> Step fails Problem {
  is_current = @names == question.names
    and @rules == question.rules
    and are_same_pairs(@approved, question.approved)
  if not is_current { fail :out_of_date }

  var inquiry = copy question.inquiry
  match answer {
    :still_wrong => inquiry.drop(question.tried)
    :fine | :may_differ => inquiry.keep(question.tried)
  }

  if answer is :fine { @approve(question.pair) }
  @next_step(question.rejected, inquiry)
}

fn Design.next_step(self, rejected: Pair, take inquiry: Inquiry) -> Step {
  approved = @approved.map(each => agreed_fields(each.first, each.second))
  tried = inquiry.advance(@dependencies, approved, @names.size)
    else return :finished(naming.named(@names, inquiry.rule()))

  same = closure(@dependencies, inquiry.others(tried), @names.size)
  :question(Question {
    pair: @agreeing_in(same, rejected),
    shared: members(same).map(field => @names[field]),
    suspect: @names[tried],
    blamed: @names[inquiry.blamed],
    rejected,
    inquiry,
    tried,
    names: @names,
    rules: @rules,
    approved: @approved,
  })
}

// Changes the second row, so that the pair agrees in just `same`.
fn Design.agreeing_in(self, same: FieldSet, pair: Pair) -> Pair {
  second = List.filled_by(@names.size, field => {
    value = pair.second[field]
    if same[field] or value != pair.first[field] { return value }

    // The field isn't constant, so the table already took two of its samples.
    samples = @samples[field]
    if samples[0] != value { samples[0] } else { samples[1] }
  })

  Pair { first: pair.first, second }
}

Question is Shown {
  fn text(self) -> Text {
    alike = if @shared.is_empty() {
      "have nothing in common, not even {@suspect}"
    } else {
      "have the same {@shared.join(", ")}, but not the same {@suspect}"
    }

    "{@pair} {alike}. Should they still have the same {@blamed}?"
  }
}
