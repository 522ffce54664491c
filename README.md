# armstrong
Designers notice a wrong example faster than a missing rule. Give this Stet package your fields, some sample values, and rules such as "the room determines the building". It builds an *Armstrong table*: a small table that obeys exactly those rules, and in which some pair of rows breaks every other. If two rows look wrong together, you've forgotten a rule. Object to them, adopt one of the rules that it proposes, and it rebuilds the table.

Add it to a program with `stet add PATH/TO/THIS/FOLDER design/armstrong`, and then:

```stet
import design/armstrong { Design, Field, Rule }

fn main() {
  fields = [
    Field { name: "room", samples: ["A1", "A2", "B1", "B2"] },
    Field { name: "building", samples: ["North", "South"] },
    Field { name: "seats", samples: ["30", "80"] },
  ]

  var design = Design.new(fields, [Rule { given: ["room"], determines: "building" }])
  Console.print("{design}")

  // Two rooms in one building are fine, but one room can't have two sizes.
  two_rooms = design.example(0, 1) else panic("the table has four rows")
  two_sizes = design.example(0, 2) else panic("the table has four rows")
  design.approve(two_rooms.pair)
  proposals = design.object_to(two_sizes.pair)
  for proposal in proposals { Console.print("{proposal.rule}") }

  design.adopt(proposals[0].rule)
  Console.print("\n{design}")
}
```
```
#  room  building  seats
0  A1    North     30
1  A2    North     30
2  A1    North     80
3  B1    South     30

room -> seats
building -> seats

#  room  building  seats
0  A1    North     30
1  A2    North     30
2  B1    South     30
3  B2    North     80
```
demo/main.stet goes through a whole review of a timetable.

## Calls
| Call | What it does |
|-|-|
| `Design.new(fields, rules)` | Builds the first table. Read it from `names` and `rows`, or print the design. `closed` has the names of the closed fields. |
| `unreviewed()` | Returns the pairs of rows that still need a verdict. When none are left, any further rule would either follow already or forbid an approved pair. |
| `example(i, j)` | Returns any two rows, and the fields in which they agree. |
| `counterexample(rule)` | Returns two rows that break a rule, or none if it follows from yours. |
| `approve(pair)`, `withdraw(pair)` | Records that two rows could exist together, or takes that back. |
| `object_to(pair, limit)` | Proposes rules that forbid the pair and allow every approved one. `limit` is the most bold ones to return, from 0 up, and is 100 if it's left out. |
| `adopt(rule)` | Declares a proposed rule, or one of your own, and rebuilds the table. |
| `add_samples(name, values)` | Gives a field more values, for the next rebuild. A closed field takes them too, and stays closed. |

The first proposals are *cautious*, one for each field that could be to blame. If some missing rule determines that field and forbids the pair, then the cautious rule is true too. When there are several, the first may be false, so the designer has to choose. After those come bolder rules, with as few given fields as the approvals allow. Those go by fewest given fields, then by the position of the determined field, then by the positions of the given fields, and stop at the limit. The cautious ones don't count towards it. To undo an adoption, keep a copy of the design from before it.

A call that's refused fails with a `Problem`, which prints as a sentence. Two are part of ordinary use:
- `:too_few_samples(shortages)` lists each field that's short, with how many values it has and needs. Supply them, and make the call again.
- `:cannot_forbid(pairs)` means that no rule can forbid the rejected pair without forbidding one of these approved pairs.

If a field has no more values, mark it *closed*, as in `Field { name: "is_lab", samples: ["yes", "no"], is_closed: true }`. A shortage that would have named it then asks for just enough in the open fields, which can be many more values. If a shortage still names a closed field, adding samples elsewhere is no use: give that field a placeholder, and go on. The mark never changes whether a table is built, or which.

## Size
There's no limit on fields or rules, but the rows and the time can grow exponentially. With random rules of one to three given fields:

| Fields | Rules | Rows | Time for a table | Time for a shortage |
|-|-|-|-|-|
| 20 | 20 | 45 to 170 | up to 1 s | up to 6 s |
| 40 | 30 | 80 to 1,200 | up to 5 s | up to 9 s |

A shortage takes longer, since many tables are tried first, and closed fields add little to that. Thirty fields with 150 rules took 40 s, and each `unreviewed()` took 30 s more. Forty with 200 didn't finish in 100 s.

Many approvals from real data can allow millions of bold proposals. An objection's memory follows those that it returns, and not those that it leaves out:

| Fields | Approvals | Bold proposals | The first 100 | All of them |
|-|-|-|-|-|
| 30 | 500 at random | 120,000 | 0.05 s, 2 MB | 0.2 s, 105 MB |
| 40 | 1,000 at random | 3.7 million | 0.4 s, 4 MB | 10 s, 3.4 GB |
| 41 | 20 that each double the proposals | 1 million | 0.7 s, 1 MB | 2 s, 2.2 GB |

The limit doesn't bound the time, since every proposal that's as short as the last one returned is still looked at. With 25 approvals that each double them, the first 100 took 35 s, and so did sixty fields with 3,000 random approvals. With a limit of 0, no bold ones are looked for, and each objection in the table takes under a millisecond.

The search is quick and not exhaustive, so the table may be far from the smallest. Twelve separate pairs of fields that each determine one other get 4,121 rows, where 152 would do. Nor does a shortage prove that no table exists: its `needs` is what this package needs, and from four fields up that can be more than the least.

## What's proved
The table:
- A rule holds in the table exactly when it follows from those declared, at first and after every change. `counterexample` finds two rows that break any rule which doesn't follow.
- Every value in the table is one of its field's samples. A repeated sample counts once, and samples are kept and used in the order given.

Reviewing:
- Every rule that doesn't follow from yours, and that your approvals allow, is broken by a pair in `unreviewed()`. So when that's empty, no rule can be missing. Each pair that it lists could still be forbidden, and no two agree in the same fields.
- An example is two rows of the table, and its `shared` fields are just those in which they agree.
- `approve` records its pair once, and changes nothing else. `withdraw` removes only its own pair. No declared rule forbids an approved pair.
- Every proposed rule forbids the rejected pair, and allows every approved pair. If any rule could do that for a pair that the declared rules allow, a cautious one that determines the same field is proposed, whatever the limit. There are never more bold ones than the limit.
- A cautious proposal follows from the declared rules and any one rule that determines its field and forbids the pair. The cautious ones come first, and no field has two.

Shortages. The package makes a series of attempts at a table, which don't depend on the samples.
- Call a largest set of fields that doesn't determine some field a *gap*. There's never a shortage if each field has one sample, and another for each gap that lacks it. The table then has at most one row more than there are gaps.
- Call a field *plentiful* if it isn't constant, and has more than twice as many samples as there are gaps. If every rule has a plentiful field among its given ones, then two samples are enough for each other field, and one for a constant. Rules that are trivial or determine a constant don't count.
- With valid names, `Design.new` succeeds exactly when some attempt fits the samples, or there's such plenty. So does adopting a rule that allows the approved pairs. Which fields are closed plays no part in that.
- Otherwise the shortage is that of an attempt which lacks the fewest values. It lists just the fields that are short, with true counts.
- But if that names a closed field, and more samples in the open fields alone would get a table, the shortage lists only open fields. With one value fewer in any of them, there would be no table.
- If a shortage names a closed field, no samples in the open fields would let the call succeed.
- The closed fields are those that were marked, and no call changes them.
- Supplying what a shortage asks for is enough, whichever fields are closed, either to `Design.new` or through `add_samples` before `adopt`. If `Design.new` succeeds, it also does with more samples.

Refusals:
- A call that's refused changes nothing, and its `Problem` names a field, rule or pair that really is at fault. Whether an objection is refused doesn't depend on its limit. `:cannot_forbid` lists the approved pairs of different rows that agree wherever the rejected ones do.
- No index or sum in the package's own code goes out of range.

These cover the calls that return. That every call ends isn't proved, and nor is its time or memory. Beyond the two bounds that count gaps, the claims about shortages take the attempts as they are, and so don't say how good they are.

## What's only tested
- That a table is found with fewer samples than the bounds above, and that tables are smaller than the first promises. With three fields of up to four samples each, a search of every possible table confirms every shortage, for every set of rules.
- That the first attempt which fits is the one that's used. That closing a field changes neither the table, nor which of several equally near shortages is reported.
- That rules which say the same give the same table, whether they're declared or adopted, and so that a rule which already follows never meets a shortage.
- Which bold proposals are offered, and in what order, so also that a limit keeps the first of them, and no fewer than it allows. That a limit of 0 skips the search for them. That a cautious one has no field to spare, and when a proposal has no given fields.
- That going through `unreviewed()` comes to an end, with just the forgotten rules recovered.
- All printing, including that values which differ look different.

Most of these are compared with a plain model over five fields. An objection's memory is only measured by hand. slow/readme.sh runs the example above in a program that adds the package, and proves the package again there.

## What's checked at run time
The search panics if it has no way to add a row, which only a bug could cause.
