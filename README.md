# armstrong
Designers notice a wrong example faster than a missing rule. Give this Stet package your fields, some sample values, and rules such as "the room determines the building". It builds an *Armstrong table*: a small table that obeys exactly those rules, and in which some pair of rows breaks every other. If two rows look wrong together, you've forgotten a rule. Object to them, adopt one of the rules that it proposes, and it rebuilds the table.

Add it to a program with `stet add PATH/TO/THIS/FOLDER design/armstrong`, and then:

```stet
import design/armstrong { Design, Field, Rule }

fn main() {
  fields = [
    Field { name: "room", samples: ["A1", "A2", "B1", "B2"] },
    Field { name: "building", samples: ["North", "South"] },
    Field { name: "seats", samples: ["30", "80"] },
  ]

  var design = Design.new(fields, [Rule { given: ["room"], determines: "building" }])
  Console.print("{design}")

  // Two rooms in one building are fine, but one room can't have two sizes.
  two_rooms = design.example(0, 1) else panic("the table has four rows")
  two_sizes = design.example(0, 2) else panic("the table has four rows")
  design.approve(two_rooms.pair)
  proposals = design.object_to(two_sizes.pair)
  for proposal in proposals { Console.print("{proposal.rule}") }

  design.adopt(proposals[0].rule)
  Console.print("\n{design}")
}
```
```
#  room  building  seats
0  A1    North     30
1  A2    North     30
2  A1    North     80
3  B1    South     30

room -> seats
building -> seats

#  room  building  seats
0  A1    North     30
1  A2    North     30
2  B1    South     30
3  B2    North     80
```
demo/main.stet goes through a whole review of a timetable.

## Calls
| Call | What it does |
|-|-|
| `Design.new(fields, rules)` | Builds the first table. Read it from `names` and `rows`, or print the design. |
| `unreviewed()` | Returns the pairs of rows that still need a verdict. When none are left, any further rule would either follow already or forbid an approved pair. |
| `example(i, j)` | Returns any two rows, and the fields in which they agree. |
| `counterexample(rule)` | Returns two rows that break a rule, or none if it follows from yours. |
| `approve(pair)`, `withdraw(pair)` | Records that two rows could exist together, or takes that back. |
| `object_to(pair)` | Proposes rules that forbid the pair and allow every approved one. |
| `adopt(rule)` | Declares a proposed rule, or one of your own, and rebuilds the table. |
| `add_samples(name, values)` | Gives a field more values, for the next rebuild. |

The first proposals are *cautious*, one for each field that could be to blame. If some missing rule determines that field and forbids the pair, then the cautious rule is true too. After those come the boldest rules that the approvals leave open. To undo an adoption, keep a copy of the design from before it.

A call that's refused fails with a `Problem`, which prints as a sentence. Two are part of ordinary use:
- `:too_few_samples(shortages)` lists each field that's short, with how many values it has and needs. Supply them, and make the call again.
- `:cannot_forbid(pairs)` means that no rule can forbid the rejected pair without forbidding one of these approved pairs.

## Size
There's no limit on fields or rules, but some sets of rules need exponentially many rows. Twenty fields with twenty random rules took about 40 rows and 10 ms, and forty fields with thirty took 150 rows and 0.3 s. Twelve separate pairs of fields that each determine one other took 4,121 rows and 2.4 s. Reporting a shortage took up to 3 s on these, since many tables are tried first.

The search is quick and not exhaustive. So the table may not be the smallest, and a shortage doesn't prove that no table exists.

## What's proved
- A rule holds in the table exactly when it follows from those declared, at first and after every change. `counterexample` finds two rows that break any rule which doesn't follow.
- Every proposed rule forbids the rejected pair, and allows every approved pair. If any rule could do that for a pair that the declared rules allow, one that determines the same field is proposed.
- No declared rule forbids an approved pair.
- Every value in the table is one of its field's samples.
- With valid names, only a shortage can stop `Design.new`, or the adoption of a rule that allows the approved pairs.
- A call that's refused changes nothing.
- No index or sum in the package's own code goes out of range.

## What's only tested
- That a table is built when the samples are enough, that supplying what a shortage asks for is enough, and that tables are small. With three fields of up to four samples each, a search of every possible table confirms every shortage, for every set of rules.
- That cautious proposals are true whenever a bolder one is, which bold ones are offered, and which pairs `:cannot_forbid` names.
- That going through `unreviewed()` recovers every forgotten rule.
- An example's `shared` fields, and all printing.
