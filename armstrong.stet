// Builds a small table that obeys exactly the declared rules between fields and breaks every other,
// so that a designer can spot a forgotten rule by seeing two rows that look wrong together.
//
// This file has the design and what's always true of it. Each part has some of its calls, followed
// by the spec functions that their claims use.

pub module

part declaring, reviewing, approving, narrowing, objecting, adopting, correcting, printing
part proofs/adoptions
part proofs/corrections
part proofs/objections
part proofs/questions
part proofs/review
part proofs/samples
part proofs/truth

must only panic explicitly

import unicode
import ./core/choices
import ./core/demand { are_ample, are_two_enough, can_be_met, counted, is_due }
import ./core/dependency { Dependency, all_permit, closure, escapes, is_about, permits }
import ./core/exactness
import ./core/gaps
import ./core/index { Index }
import ./core/inquiry { Inquiry }
import ./core/naming { are_named }
import ./core/pair_set { are_same_pairs }
import ./core/problem
import ./core/proposals
import ./core/quoting { need_quotes, quoted, with_controls_escaped }
import ./core/rule {
  agree_on, all_allow, allows, are_among, are_distinct, follows, holds, is_armstrong, is_known,
  is_unknown_in, is_whole,
}
import ./core/sets { FieldSet, agreed_fields, agreement, has, is_within, members, within }
import ./core/shortfall { are_real }
import ./core/showing { cross_off, is_shown }
import ./core/spelling { Correction }
import ./core/table { are_used_in_order, is_drawn_from, shows_every_gap }

pub type Rule = rule.Rule
pub type Pair = rule.Pair
pub type Problem = problem.Problem
pub type Shortage = problem.Shortage
pub type Limit = choices.Limit

pub type Design {
  // The fields' names and samples, in the order of the table's columns.
  pub readonly names: List<Text>,
  pub readonly samples: List<List<Text>>,
  // The names of the closed fields, in the same order.
  pub readonly closed: List<Text>,
  pub readonly rules: List<Rule>,
  dependencies: List<Dependency>,
  // The Armstrong table for those rules.
  pub readonly rows: List<List<Text>>,
  pub readonly approved: List<Pair> = [],
  // Makes every change to `samples` and `approved`, and finds what they have without a search.
  index: Index,
  // Those that changed something. A count couldn't tell apart two copies of a design, each of which
  // has had a correction of its own.
  corrections: List<Correction> = [],
}
  // A rule holds in the table exactly when it follows from those declared.
  claim is_armstrong(@names, @rules, @rows)
  // No rule forbids a pair that was approved.
  claim every pair in @approved {
    is_whole(@names, pair) and all_allow(@names, @rules, pair.first, pair.second)
  }
  claim every row in @rows { is_drawn_from(@samples, row) }
  claim are_used_in_order(@samples, @rows)
  claim are_distinct(@names) and @samples.size == @names.size
  claim every values in @samples { are_distinct(values) }
  claim @index.is_of(@samples, @approved)
  claim are_named(@names, @dependencies, @rules)
  claim shows_every_gap(@rows, @names.size, @dependencies)

// Whether nothing has changed but the samples and the approvals. The index only follows those.
spec fn Design.differs_only_in_data(self, before: Design) -> Bool {
  identical(self, Design { ..before, samples: @samples, approved: @approved, index: @index })
}
