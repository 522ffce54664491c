# Notes

## Open questions about the spec
- **How small is "small", and how few is "too few"?** Finding the smallest Armstrong table, or the
  fewest values that one can have, takes an exhaustive search. We take both to mean what a quick
  search can reach, so a shortage is about the tables that the package can find. With `c, d -> b`,
  `a, c -> d` and `b, c -> a`, and 3, 2, 3 and 3 samples, it says that c needs 4, though six rows
  would do with 3. That's so of about 1 shortage in 300 over four fields, and at least 1 in 12 over
  six. A search steered by the samples would find more, but then adding a sample could lose a table.
- **Should a field be able to say that it has no more values?** It can't, so the nearest shortage may
  ask for a third value of yes or no, when more samples in other fields would also do.
- **Should bold proposals be limited?** All are returned, which can be millions after many approvals
  from real data. The alternative is to return the shortest few, up to a limit that the caller sets.
- **Which proposal is the table rebuilt with?** Only the designer knows which rule is true. So an
  objection changes nothing, and the table is rebuilt when the designer adopts a rule.

## Rules that must always hold
1. The table never breaks a rule that I declared, or one that follows from those.
2. Every rule that doesn't follow from mine is broken by two rows that I can see.
3. Every rule that's proposed to me forbids the pair that I objected to.
4. No rule that's proposed or adopted forbids a pair that I approved.
5. If some rule could forbid the pair that I objected to, I'm offered one. If none can, I'm told.
6. The table holds only my sample values. If they're too few, I'm told which fields need how many,
   and supplying those is enough.
7. A request that's refused changes nothing.

## Other rules
- Names and values are compared exactly, so "Room" and "room" differ. Two fields can't share a name.
- Where two different values would look the same, as "A1" and "A1 " do, their column or pair is
  printed in quotes, with escapes for what can't be seen. So is a pair that has a comma in a value.
  Letters of different alphabets that look alike aren't noticed.
- A sample that's repeated counts once. Samples are used in the order in which they were given.
- A table has at least one row, so even a constant field needs a sample.
- A rule with no given fields makes its field constant. One is proposed only when the rejected rows
  share nothing but constant fields.
- A rule that's trivial, repeated or already follows is accepted.
- The same fields and rules always give the same table, as do other rules that say the same, in any
  order. A rebuild may change any row.
- If the first table that's tried needs too many samples, the next one that fits is used, which may
  be longer or shorter. If none fits, the last resort is a table with up to two rows for each gap,
  which needs plentiful fields. Without those, the shortage is that of the attempt which lacks the
  fewest values.
- A pair needn't come from the table or use the samples, and the order of its rows doesn't matter.
  One that already breaks a declared rule can be neither approved nor objected to.
- An approval outlasts a rebuild, and settles every pair that agrees in just the same fields.
- An objection isn't remembered. Its pair stays unreviewed until it's approved or a rule forbids it.
