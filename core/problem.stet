// The reasons for which a request is refused.
import ./quoting { quoted, with_controls_escaped }
import ./rule { Pair, Rule }

// A field that has too few distinct samples.
pub data Shortage { field: Text, has: Size, needs: Size }

pub type Problem =
  | duplicate_field(Text)
  | unknown_field(Text)
  // Giving each of these fields what it needs is enough to build the table. A closed field is only
  // listed if more samples in the open ones couldn't do that.
  | too_few_samples(List<Shortage>)
  // A row of the pair doesn't have one value for each of this many fields.
  | wrong_width(Size)
  // The pair breaks this declared rule.
  | already_forbidden(Rule)
  // The rule forbids this approved pair.
  | forbids_approved(Pair)
  // Any rule that forbade the pair would forbid one of these approved pairs too. If there are none,
  // then its two rows are the same.
  | cannot_forbid(List<Pair>)
  // The rows agree in this field, so it can't be blamed.
  | already_same(Text)
  // These approved pairs agree wherever the rejected one does, and differ in this blamed field.
  | cannot_blame(Text, List<Pair>)
  // The fields, rules or approvals have changed, or a spelling was corrected, since the question
  // was asked.
  | out_of_date
  // This field has this spelling neither as a sample, nor in an approved pair.
  | unknown_value(Text, Text)
  // This pair, which is approved or in the table, has both spellings. With just the new one, it
  // would break this declared rule.
  | would_break(Rule, Pair)
  // The table has both spellings. With just the new one, it would obey this rule, which doesn't
  // follow from those declared.
  | would_hide(Rule)

Shortage is Shown {
  fn text(self) -> Text {
    needed = @needs.with_noun("sample value", "sample values")
    with_controls_escaped("{@field} needs {needed} but has {@has}")
  }
}

Problem is Shown {
  fn text(self) -> Text {
    sentence = match self {
      :duplicate_field(name) => "two fields are named \"{name}\""
      :unknown_field(name) => "no field is named \"{name}\""
      :too_few_samples(shortages) => {
        listed = shortages.map(shortage => "{shortage}").join("; ")
        "{listed} (for the tables that were tried; another may need fewer)"
      }
      :wrong_width(count) => "each row has to have {count.with_noun("value", "values")}"
      :already_forbidden(rule) => "the pair already breaks the rule {rule}"
      :forbids_approved(pair) => "the rule forbids the approved pair {pair}"
      :cannot_forbid([]) => "no rule can forbid two rows that are the same"
      :cannot_forbid(pairs) => {
        listed = pairs.map(pair => "{pair}").join("; ")
        "no rule can forbid the pair and still allow these approved ones: {listed}"
      }
      :already_same(name) => "the rows already have the same {name}"
      :cannot_blame(name, pairs) => {
        listed = pairs.map(pair => "{pair}").join("; ")
        "no rule for {name} can forbid the pair and still allow these approved ones: {listed}"
      }
      :out_of_date => "the design has changed since the question was asked, so start again"
      :unknown_value(name, value) => "{name} has no sample or approved value {quoted(value)}"
      :would_break(rule, pair) => "with one spelling for both, {pair} would break the rule {rule}"
      :would_hide(rule) => {
        "with one spelling for both, the table would obey {rule}, though the rules don't say so"
      }
    }

    with_controls_escaped(sentence)
  }
}
