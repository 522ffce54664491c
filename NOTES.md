# Notes

## Rules that must always hold
1. A rule holds in the table exactly when it follows from those that I declared. Any other is broken
   by two rows that I can see.
2. Every rule that's proposed to me, or that a narrowing finishes with, forbids the pair that I
   rejected, whatever I answer. Neither those nor an adopted rule forbids a pair that I approved,
   including those approved on the way.
3. Whatever the limit, if some rule could forbid the pair that I objected to, I'm offered one. If
   none can, I'm told.
4. The table holds only my sample values. If they're too few, I'm told which fields need how many,
   and supplying those is enough, whichever fields are closed. A closed field is named only if more
   samples in the open fields couldn't get me one of the tables that the package can find.
5. A request that's refused changes nothing.
6. If my blame, answers and approvals are true of some rules that include the declared ones, the
   finished rule follows from those, and wouldn't without any one of its given fields.
7. No question breaks a declared rule or is settled by an approval, and there's at most one for each
   suspect.
8. Once a correction is made, the new spelling stands wherever the old one stood in that field: in
   the samples, the table and the approved pairs. It moves no row, and changes no other value and no
   rule.
9. No value is printed with a raw control character, and two different values in a column or a pair
   never print as the same text.
10. Recording real data takes time in proportion to the pairs or values that I give.
11. Adopting a rule that already follows is never refused.

## Other rules
- Fields' names are compared exactly, so "Room" and "room" differ. Two fields can't share a name.
- A rule that's trivial, repeated or already follows can be declared like any other.
- A table has at least one row, so even a constant field needs a sample.
- The attempt that fits may be longer or shorter than the first. If none fits, the last resort for
  plentiful fields is a table with up to two rows for each gap.
- The same request always gets the same shortage. Printed, it ends once with
  " (for the tables that were tried; another may need fewer)".
- An objection proposes a rule with no given fields only when the rejected rows share nothing but
  constant fields.
- An objection isn't remembered. Its pair stays unreviewed until it's approved or a rule forbids it.
- The next suspect is the first untried one, in the fields' order, that the others don't determine.
  "The others" are the other suspects that haven't been dropped. It's kept without a question if an
  approved pair agrees in all the others and differs in the blamed field.
- If the others determine each untried suspect, one is dropped without a question: that which alone
  determines the most fields, and the last of those on a tie.
- Any adoption puts a question out of date, even of a rule that already follows. Closed marks don't,
  and nor does the order of the approvals or of their rows.
- An earlier question can be answered again, unless it's out of date, and the narrowing then goes
  on from there.
- A correction is refused for an unknown field before an unknown spelling, and for that before a
  merge's harm.
- An approved pair whose rows a correction makes agree in the field stays approved, and then settles
  the pairs that agree as it now does.
- The separators U+2028 and U+2029 are printed as control characters are, but the direction marks
  U+061C, U+200E and U+200F aren't.
- A control character in a field's name is escaped in a rule too, and is U+FFFD in a table's heading.
