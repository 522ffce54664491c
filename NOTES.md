# Notes

## Open questions about the spec
- **How small is "small", and how few is "too few"?** Finding the smallest Armstrong table, or the
  fewest values that one can have, takes an exhaustive search. We take both to mean what a quick
  search can reach, so a shortage is about the tables that the package can find.
- **Which proposal is the table rebuilt with?** Only the designer knows which rule is true. So an
  objection changes nothing, and the table is rebuilt when the designer adopts a rule.

## Rules that must always hold
1. The table never breaks a rule that I declared, or one that follows from those.
2. Every rule that doesn't follow from mine is broken by two rows that I can see.
3. Every rule that's proposed to me forbids the pair that I objected to.
4. No rule that's proposed or adopted forbids a pair that I approved.
5. If some rule could forbid the pair that I objected to, I'm offered one. If none can, I'm told.
6. The table holds only my sample values. If they're too few, I'm told which fields need how many,
   and supplying those is enough.
7. A request that's refused changes nothing.
