# Notes

## Rules that must always hold
1. The table never breaks a rule that I declared, or one that follows from those.
2. Every rule that doesn't follow from mine is broken by two rows that I can see.
3. Every rule that's proposed to me forbids the pair that I objected to.
4. No rule that's proposed or adopted forbids a pair that I approved.
5. Whatever the limit, if some rule could forbid the pair that I objected to, I'm offered one. If
   none can, I'm told.
6. The table holds only my sample values. If they're too few, I'm told which fields need how many,
   and supplying those is enough, whichever fields are closed.
7. A request that's refused changes nothing.
8. A shortage names a closed field only if more samples in the open fields couldn't get me a table.
9. Whatever I answer, a narrowing's finished rule forbids my pair, and allows every approved pair,
   including those approved on the way.
10. If my blame, answers and approvals are true of some rules that include the declared ones, the
    finished rule follows from those, and wouldn't without any one of its given fields.
11. No question breaks a declared rule or is settled by an approval, and there's at most one for
    each suspect.
12. Once a correction is made, the new spelling stands wherever the old one stood in that field: in
    the samples, the table and the approved pairs.
13. A correction moves no row, and changes no other value and no rule.
14. No value is printed with a raw control character, and two different values in a column or a pair
    never print as the same text.
15. Recording real data takes time in proportion to the pairs or values that I give.
16. Adopting a rule that already follows is never refused.

## Other rules
- Names and values are compared exactly, so "Room" and "room" differ. Two fields can't share a name.
- Where two different values would look the same, as "A1" and "A1 " do, their column or pair is
  printed in quotes, with escapes for what can't be seen. So is a pair that has a comma in a value.
  U+2010 to U+2015 and U+2212 count as hyphens, and U+2800 as a blank. Inside quotes they're escaped.
- So is a column or pair in which any value has a control character. Those include U+202A to U+202E,
  U+2066 to U+2069 and the separators U+2028 and U+2029, but not the marks U+061C, U+200E and U+200F.
- A field's name isn't quoted. A control character in one is escaped in a rule, a question or a
  refusal, and is U+FFFD in a table's heading.
- A sample that's repeated counts once. Samples are used in the order in which they were given.
- A table has at least one row, so even a constant field needs a sample.
- A rule with no given fields makes its field constant. An objection proposes one only when the
  rejected rows share nothing but constant fields. A narrowing ends in one if it keeps no suspect.
- A rule that's trivial, repeated or already follows is accepted. It's an adoption like any other,
  except that where the rebuild would meet a shortage, the rule is recorded and the table stays.
- The same fields and rules always build the same table, as do other rules that say the same, in any
  order. A rebuild may change any row.
- If the first table that's tried needs too many samples, the next one that fits is used, which may
  be longer or shorter. If none fits, the last resort is a table with up to two rows for each gap,
  which needs plentiful fields. Without those, the shortage is that of the attempt which lacks the
  fewest values, unless that names a closed field.
- The search is quick and not exhaustive, so "small", "too few" and "couldn't get me a table" all
  speak of the tables that the package can find, with the fields in the order given. A printed
  refusal ends, once, with " (for the tables that were tried; another may need fewer)".
- A field is open unless it's declared closed. The mark changes only which shortage is reported, and
  never whether a table is built, or which. A closed field can be given samples, and stays closed.
- If the nearest attempt's shortage names a closed field, and more samples in the open fields alone
  would get a table, then the shortage lists only open fields. With one value fewer in any of them
  it wouldn't be enough. The same request always gets the same list.
- A pair needn't come from the table or use the samples, and the order of its rows doesn't matter,
  except to the values in a narrowing's questions. One that already breaks a declared rule can't be
  approved, objected to or narrowed.
- An approval outlasts a rebuild, and settles every pair that agrees in just the same fields.
- An objection changes nothing. The table is rebuilt when a rule is adopted.
- An objection returns every cautious proposal, and then the first bold ones, up to its limit.
  That's any whole number from 0 up, and 100 if none is given. The bold ones go by fewest given
  fields, then by the position of the determined field, then by the positions of the given fields.
- An objection's memory doesn't grow with the proposals that are left out, and with a limit of 0 no
  time goes on bold ones. The limit never changes a refusal.
- An objection's time goes by the length of the last proposal that it returns. Longer ones add little,
  whichever fields they determine and wherever those stand.
- An objection isn't remembered. Its pair stays unreviewed until it's approved or a rule forbids it.
- A narrowing is refused for the first of these that applies: the pair has the wrong width, it
  breaks a declared rule, the blamed field is unknown, the rows agree in it, or some approved pairs
  agree in every suspect and differ in it. Just those pairs are listed.
- Each suspect is tried once. "The others" are the other suspects that haven't been dropped. The
  next is the first untried one, in the fields' order, that the others don't determine. It's kept
  without a question if an approved pair agrees in all the others and differs in the blamed field.
- If the others determine each untried suspect, one is dropped without a question: that which alone
  determines the most fields, and the last of those on a tie.
- A question's rows agree in just the others and whatever those determine. The first is my first
  row. The second is my second, but wherever it agreed and must now differ, it has that field's
  first sample that does differ.
- Only the answer "fine" changes the design, by approving the question's pair. A narrowing adopts
  nothing, never meets a shortage, and takes no noticeable time for a step on sixty fields.
- An answer is out of date if the fields' names, the rules or the approvals aren't what they were
  when its question was asked. Added samples and closed marks don't count, and nor does the order of
  the approvals or of their rows. Any adoption counts, even of a rule that already follows. So does
  any correction that changed something, even if it's corrected back.
- An earlier question can be answered again, unless it's out of date, and the narrowing then goes
  on from there.
- A correction's old spelling has to be a sample of its field, or that field's value in an approved
  pair. It never adds a sample, rebuilds the table or changes which fields are closed.
- A correction is refused for the first of these that applies: the field is unknown, the old spelling
  is unknown, an approved pair or two rows of the table would break a declared rule, or the table
  would obey a rule that doesn't follow. Otherwise, the same spelling twice changes nothing.
- If the field already has the new spelling, the two values merge. A merge that would break or hide a
  rule is refused, and any other is made, even if it leaves two rows the same.
- Two samples that a correction makes the same count once, in the earlier one's place. So do two
  approvals. An approved pair whose rows come to agree in the field stays approved, and then settles
  the pairs that agree as it now does.
