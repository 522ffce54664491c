# armstrong
This Stet package helps you to find the rules that you forgot when you designed some data. People notice a wrong example faster than a missing rule, so it makes examples for you to judge.

You list your *fields*, such as room and building, with a few *sample* values for each. You also declare the *rules* that you know. The rule `room -> building` says that the room determines the building: two rows that *agree* in the room, which means that they have the same value there, must agree in the building too. The fields before the arrow are the rule's *given* fields. A rule with none makes its field *constant*. A rule *forbids* a pair of rows that breaks it, and *allows* every other pair. It *follows* from your rules if no pair could break it without breaking one of them.

From these the package builds an *Armstrong table*. That's a small table which obeys your rules and those that follow from them, and in which some pair of rows breaks every other rule. So if two of its rows look wrong together, you've forgotten a rule, and the package helps you to name it.

## Reviewing a design
A `Design` holds your fields, your rules and their table. A *review* goes through the pairs of rows that still need your verdict, which are called *unreviewed*:

1. Take the first unreviewed pair.
2. If its rows could exist together, *approve* it. No later rule may forbid it.
3. If they couldn't, *blame* a field in which they should have agreed. The package then *narrows* the pair down to a rule, by asking you about a few more pairs. *Adopt* that rule, which declares it and rebuilds the table.
4. Go on until nothing is unreviewed. Any further rule would then either follow already, or forbid a pair that you approved.

To try it, add the package to a program with `stet add PATH/TO/THIS/FOLDER design/armstrong`. Put this in the program's src/main.stet, and run it with `stet run`.

```stet
import design/armstrong { Answer, Design, Field, Rule }

// This stands in for the designer, who knows that one room can't have two sizes. `shared` names
// the fields in which two rows agree. A real program would show the rows, and wait for an answer.
fn looks_wrong(shared: [Text]) -> Bool { shared.has("room") and not shared.has("seats") }

fn main() {
  fields = [
    Field { name: "room", samples: ["A1", "A2", "B1", "B2"] },
    Field { name: "building", samples: ["North", "South"] },
    Field { name: "seats", samples: ["30", "80"] },
    Field { name: "day", samples: ["Mon", "Tue"] },
  ]

  var design = Design.new(fields, [Rule { given: ["room"], determines: "building" }])
  Console.print("{design}")

  while design.unreviewed().first() is some(example) {
    if not looks_wrong(example.shared) {
      Console.print("Fine:  {example.pair}")
      design.approve(example.pair)
      continue
    }

    Console.print("Wrong: {example.pair}")
    var step = design.narrow(example.pair, "seats")
    while step is :question(question) {
      answer: Answer = if looks_wrong(question.shared) { :still_wrong } else { :fine }
      Console.print("  {question}\n  Answer: {answer.name}")
      step = design.answer(question, answer)
    }

    if step is :finished(rule) {
      design.adopt(rule)
      Console.print("Adopted {rule}\n\n{design}")
    }
  }

  Console.print("Nothing is unreviewed. The rules are:")
  for rule in design.rules { Console.print("  {rule}") }
}
```

It prints the whole review, which finds the forgotten rule `room -> seats`.

```
#  room  building  seats  day
0  A1    North     30     Mon
1  A2    North     30     Mon
2  A1    North     80     Mon
3  A1    North     30     Tue
4  B1    South     30     Mon

Fine:  (A1, North, 30, Mon) and (A2, North, 30, Mon)
Wrong: (A1, North, 30, Mon) and (A1, North, 80, Mon)
  (A1, North, 30, Mon) and (A2, North, 80, Mon) have the same building, day, but not the same room. Should they still have the same seats?
  Answer: fine
  (A1, North, 30, Mon) and (A1, North, 80, Tue) have the same room, building, but not the same day. Should they still have the same seats?
  Answer: still_wrong
Adopted room -> seats

#  room  building  seats  day
0  A1    North     30     Mon
1  A2    North     30     Mon
2  A1    North     30     Tue
3  B1    South     30     Mon
4  B2    North     80     Mon

Fine:  (A1, North, 30, Mon) and (A1, North, 30, Tue)
Fine:  (A1, North, 30, Mon) and (B1, South, 30, Mon)
Nothing is unreviewed. The rules are:
  room -> building
  room -> seats
```

demo/main.stet reviews a timetable in the same way.

A call that's refused changes nothing, and fails with a `Problem`, which prints as a sentence. The sections below name the refusals that are part of ordinary use.

## Reading the table and approving pairs
You can print a design, or read its table from `names` and `rows`. It also has its `samples`, its `rules` and its `approved` pairs.

`unreviewed()` returns a list of examples. Each has a `pair` of rows, their `positions`, and the `shared` fields in which they agree. `example(i, j)` returns the same for any two rows. `counterexample(rule)` returns two rows that break a rule, or none if the rule follows from yours.

`approve(pair)` records that two rows could exist together, and `withdraw(pair)` takes that back. The pair may come from real data, with values that aren't samples, and either row may come first. A pair that breaks a declared rule can't be approved. An approval outlasts a rebuild, and settles every pair that agrees in just the same fields.

## Narrowing a wrong pair
`narrow(pair, blamed)` starts a narrowing, and `answer(question, answer)` carries it on. Each returns a `Step`, which is either `:question(question)` or `:finished(rule)`. You can narrow any pair that the declared rules allow, even one that isn't from the table. The order of its rows matters only to the values in the questions.

The fields in which the wrong pair agrees are the *suspects*, since the missing rule's given fields are among them. Each is tried once, and is either kept or dropped. A question is your pair, with its second row changed to differ in one suspect, and to agree in just the others that haven't been dropped and whatever those determine. You can print it, or read its `pair`, its `shared` fields, the `suspect` being tried, the `blamed` field and the `rejected` pair that you began with. There are three answers:

- `:still_wrong` says that the blamed field should be the same here too. The suspect is dropped.
- `:fine` says that these rows could exist together. The suspect is kept, and the pair is approved.
- `:may_differ` says that the blamed field could differ, though you don't vouch for the rest. The suspect is kept.

The finished rule is that the kept suspects determine the blamed field. If none is kept, it makes that field constant. You aren't asked about a suspect that an approved pair shows to be needed, or one that the others still determine when its turn comes. NOTES.md gives the order. Only `:fine` changes the design, so to give up, just stop answering.

You can't blame a field in which the rows agree, and that's refused with `:already_same(field)`. If some approved pairs agree in every suspect and differ in the blamed field, a rule for that field would forbid them too, so you get `:cannot_blame(field, pairs)`.

An answer is refused with `:out_of_date` if the design's fields, rules or approvals aren't what they were when the question was asked, or if a spelling has been corrected since. You then have to start the narrowing again. Adding samples doesn't matter.

## Objecting to a pair
If you would know the missing rule on sight, you can *object* to any pair that the declared rules allow, and skip the questions. `object_to(pair, limit)` changes nothing, and returns *proposals*, which are rules that forbid the pair and allow every approved one.

The first proposals are *cautious*, and there's one for each field that could be to blame. If some missing rule determines that field and forbids the pair, then the cautious rule is true too. When there are several, the first may be false, so you have to choose.

After those come the *bold* proposals, which have as few given fields as the approvals allow. They go by fewest given fields, then by the position of the determined field, then by the positions of the given fields, and stop at `limit`. That's any whole number from 0 up, and is 100 if you leave it out. The cautious ones don't count towards it.

If no rule can forbid the pair without forbidding an approved one, you get `:cannot_forbid(pairs)`, which lists the approvals that are in the way.

## Adopting a rule
`adopt(rule)` takes a finished rule, a proposed one or one of your own, so long as it allows every approved pair. It rebuilds the table, which may change any row. A rule that already follows is never refused: where the samples are too few for a rebuild, it's recorded and the table stays as it is. To undo an adoption, keep a copy of the design from before it.

## When the samples are too few
The table holds only your samples, so `Design.new` and `adopt` can meet a *shortage*. They then fail with `:too_few_samples(shortages)`, which lists each field that's short, with how many values it has and needs. Supply those, and make the call again. `add_samples(name, values)` gives a design's field more values for the next rebuild. A narrowing never meets a shortage, though adopting its rule may.

The counts are only for the tables that were tried, as the refusal says when it's printed. Another order of the fields may get a table from the samples that you have.

If a field has no more values, mark it *closed*, as in `Field { name: "is_lab", samples: ["yes", "no"], is_closed: true }`. The other fields are *open*, and a design's `closed` has the names of the closed ones. A shortage that would have named a closed field asks instead for just enough in the open fields, which can be many more values. If a shortage still names a closed field, adding samples elsewhere is no use. Try another order of the fields, or give that field a placeholder and go on, since a closed field takes samples too, and stays closed. The mark never changes whether a table is built, or which.

## Correcting a spelling
`design.correct("building", "Nroth", "North")` puts North in Nroth's place in building's samples, in its column of the table, and in that field of both rows of every approved pair. The table isn't rebuilt, so the row numbers that you've noted stay good. Later tables and questions use the corrected samples. A narrowing that was under way has to start again, from the corrected rows.

Spellings are compared exactly, as whole values, and other fields are left alone. The old one may be a sample that the table doesn't use yet, or a value that's only in approved pairs, which adds no sample. Anything else is refused with `:unknown_value(field, spelling)`. Otherwise, giving the same spelling twice changes nothing. A closed field can be corrected, and stays closed.

If the field already has the new spelling, the two become one value, which is called a *merge*. Samples or approvals that are then the same count once, in the earlier one's place, so the next rebuild may ask for another sample. Rows that had one spelling each now agree in that field, and the correction is refused if that does harm:
- `:would_break(rule, pair)` means that this pair would break a declared rule. If it's an approved pair that isn't in the table, you can withdraw it and try again.
- `:would_hide(rule)` means that the table would obey this rule, which doesn't follow from yours.

Any other merge is made, even if it leaves two rows of the table the same.

If both spellings are in the table, a refusal is likely, because the table needs two different values there. You needn't declare the design again: correct the slip to a sample that the table doesn't use, or to a new value. Say that building's samples are North, Nroth and South, and the table uses the first two. Correcting Nroth to North is refused, but `design.correct("building", "Nroth", "South")` succeeds, and leaves the samples North and South. A new value, such as East, is always accepted. Either way, the approved pairs that had the slip get that value too.

## Printing
Values are compared exactly, but you judge them by eye. So a pair, or a column of the table, is printed in quotes, with escapes for what can't be made out, if two of its values would look the same, or if any has a control character, as in `("A1", "Mon\u{d}") and ("A2", "Tue\u{d}")`. The direction controls U+202A to U+202E and U+2066 to U+2069 count as control characters. A pair is also quoted if a value has a comma. Questions and refusals print their pairs in the same way, and escape any control character in a field's name.

Values look the same if they differ only in invisible characters, in their blanks (U+2800 is one), in how an accent is encoded, or in the kind of hyphen (the plain one, U+2010 to U+2015 and U+2212).

No other lookalikes are noticed. Those include letters of different alphabets, such as Latin A and Cyrillic А; O and 0, or l and 1; straight and curly quotes; ligatures and full-width forms; and other dashes, such as U+2043 and U+FE63. Nor is it noticed if fields' names look alike.

## Limits
There's no limit on the number of fields or rules, but the rows and the time can grow exponentially. The last section has some timings.

- The search for a table is quick and not exhaustive, so the table may be far from the smallest. Twelve separate pairs of fields that each determine one other get 4,121 rows, where 152 would do.
- The order of the rules can turn a quick table into minutes of work.
- A shortage doesn't prove that no table exists. It gives what this package needs, and from four fields up that can be more than the least.
- A shortage in the open fields can ask for values that the table then doesn't use.
- A pair that you kept from before a correction still has the slip, and approving it brings that back.
- Fields' names aren't quoted, and right-to-left values can be laid out under the wrong headings.
- A refusal prints every approval that's in its way, which can be thousands.
- An objection's limit bounds its memory, but not its time.
- A withdrawal and a narrowing's step each go through every approval. With 124,750 of them, a withdrawal took 8 ms and a step took 0.35 s.

## What's proved
Stet proves the statements in this section for every input. They cover the calls that return. That every call ends isn't proved, and nor is its time or memory.

### The table
- A rule holds in the table exactly when it follows from those declared, at first and after every change. `counterexample` finds two rows that break any rule which doesn't follow.
- Every value in the table is one of its field's samples. A repeated sample counts once, and samples are kept and used in the order given.

### Reviewing and objecting
- Every rule that doesn't follow from yours, and that your approvals allow, is broken by a pair in `unreviewed()`. So when that's empty, no rule can be missing. Each pair that it lists could still be forbidden, and no two agree in the same fields.
- An example is two rows of the table, and its `shared` fields are just those in which they agree.
- `approve` records its pair once, and changes nothing else. `withdraw` removes only its own pair. No declared rule forbids an approved pair.
- Every proposed rule forbids the rejected pair, and allows every approved pair. If any rule could do that for a pair that the declared rules allow, a cautious one that determines the same field is proposed, whatever the limit. There are never more bold ones than the limit.
- A cautious proposal follows from the declared rules and any one rule that determines its field and forbids the pair. The cautious ones come first, and no field has two.

### Narrowing
- Whatever you answer, the finished rule determines the blamed field, forbids your pair, and allows every approved pair, including those approved on the way.
- If your blame, answers and approvals are true of some rules that include the declared ones, the finished rule follows from those, and wouldn't without any one of its given fields.
- No question breaks a declared rule, or agrees in just the same fields as an approved pair. There's at most one for each suspect.
- A question's rows differ in its suspect and in the blamed field, and its `shared` fields are just those in which they agree. Its first row is your first. Its second is your second, except that where your rows agreed, it may have the field's first sample that differs. There's always such a sample when one is needed.
- `narrow` is refused for the first of these that applies, and for nothing else: a row has the wrong width, the pair breaks a declared rule, the blamed field is unknown, the rows agree in it, or some approved pairs agree in every suspect and differ in it. The refusal lists just those pairs.
- An answer is refused exactly when the fields' names, the rules, the approvals or the corrections made so far aren't what they were for its question. `:fine` adds the question's pair to the approvals, and nothing else changes the design.

### Corrections
- Once a correction is made, the new spelling stands wherever the old one stood in that field: in the samples, the table and the approved pairs. The old one is nowhere in that field, unless the two are the same, and then nothing changes.
- It moves no row, and changes no other value and no rule. No sample or approval is added or lost, except that those which are now the same count once.
- An unknown field or old spelling is refused. Otherwise, a spelling that's new to the field is always accepted, and each two rows then agree just where they did. One that the field already has is refused only if the table or an approved pair would break a declared rule, or the table would obey a rule that doesn't follow.
- If a question could be answered, then after any series of corrections its answer is refused just if one of them changed something, even if another changed it back.

### Shortages
The package makes a series of *attempts* at a table, which don't depend on the samples. The first two statements below say how many samples are sure to be enough. The rest speak only of the tables that this package can find: one may exist with fewer samples than a shortage asks for, or even with those that you have.
- Call a largest set of fields that doesn't determine some field a *gap*. There's never a shortage if each field has one sample, and another for each gap that lacks it. The table then has at most one row more than there are gaps.
- Call a field *plentiful* if it isn't constant, and has more than twice as many samples as there are gaps. If every rule has a plentiful field among its given ones, then two samples are enough for each other field, and one for a constant. A rule doesn't count if it determines a constant or one of its own given fields.
- If the fields' names are distinct and the rules use only those, `Design.new` succeeds exactly when some attempt fits the samples, or the statement above says that they're enough. So does adopting a rule that allows the approved pairs, and doesn't already follow. Which fields are closed plays no part in that.
- Adopting a rule that already follows always succeeds, if the fields that it names exist. Where it would have met a shortage, the table stays as it is.
- A shortage is that of an attempt which lacks the fewest values. It lists just the fields that are short, with how many samples each has and how many that attempt needs.
- But if that names a closed field, and more samples in the open fields alone would let the call succeed, the shortage lists only open fields. With one value fewer than it asks for in any of them, the call would still be refused.
- If a shortage names a closed field, no samples in the open fields would let the call succeed.
- The closed fields are those that were marked, and no call opens or closes a field.
- Supplying what a shortage asks for is enough, whichever fields are closed, either to `Design.new` or through `add_samples` before `adopt`. If `Design.new` succeeds, it also does with more samples.

### Refusals
- A call that's refused changes nothing. Shortages aside, any field, rule or pair that its `Problem` names really is at fault.
- Whether an objection is refused doesn't depend on its limit. `:cannot_forbid` lists the approved pairs of different rows that agree wherever the rejected ones do.
- No index or sum in the package's own code goes out of range.

## What's only tested
These statements are tested and not proved. Most are compared with a plain model over five fields.
- A review comes to an end with just the forgotten rules recovered, whether it uses narrowings or objections.
- Tables are found with fewer samples than the bounds above, and are smaller than the first of those promises. With three fields of up to four samples each, a search of every possible table confirms every shortage, for every set of rules.
- The first attempt that fits is the one that's used. Closing a field changes neither the table, nor which of several equally near shortages is reported.
- Rules that say the same give the same table, in any order, and whether they're declared or adopted. So adopting a rule that already follows still rebuilds the table if the samples allow.
- The bold proposals are those described above, in that order, and a limit keeps the first of them, and no fewer than it allows. A limit of 0 skips the search for them, and long ones don't hold up short ones. A cautious proposal has no needless field, and a proposal has no given fields only when NOTES.md says so.
- Suspects are tried in the order that NOTES.md gives, which also says when one is kept or dropped without a question. A question's rows agree in just the other suspects and what those determine, and the finished rule's given fields are in order.
- A correction keeps the approvals in order, and `:would_break` comes before `:would_hide`.
- Recording real data takes time in proportion to the pairs or values given.
- Everything prints as described above. No value has a raw control character, two different values in a column or a pair never print as the same text, and the lookalikes that are listed are noticed.

An objection's memory is only measured by hand. One thing is checked at run time: the search panics if it has no way to add a row, which only a bug could cause.

To run the checks, use `stet prove --thorough` and `stet test --thorough --scripts`. `sh slow/readme.sh` runs the example above in a program that adds the package, and proves the package again there.

## Timings
These designs had random rules of one to three given fields.

| Fields | Rules | Rows | Time for a table | Time for a shortage |
|-|-|-|-|-|
| 20 | 20 | 45 to 170 | up to 1 s | up to 6 s |
| 40 | 30 | 80 to 1,200 | up to 5 s | up to 9 s |

A shortage takes longer, since many tables are tried first, and closed fields add little to that. Thirty fields with 150 rules took 40 s, and each `unreviewed()` took 30 s more. Forty with 200 didn't finish in 100 s.

Recording real data takes time in proportion to what you give. Approving each two of 500 rows with eight fields took 0.2 s, and adding 100,000 samples one at a time took 0.05 s. For that, a design holds each approval and sample twice, in a list and in a set. test/recording.stet checks that a call costs no more in a large design than in a small one.

Many approvals from real data can allow millions of bold proposals. An objection's memory follows those that it returns, and not those that it leaves out.

| Fields | Approvals | Bold proposals | The first 100 | All of them |
|-|-|-|-|-|
| 30 | 500 at random | 120,000 | 0.05 s, 3 MB | 0.2 s, 105 MB |
| 40 | 1,000 at random | 3.7 million | 0.2 s, 7 MB | 10 s, 3.4 GB |
| 41 | 20 that each double the proposals | 1 million | 0.7 s, 1 MB | 2 s, 2.2 GB |

The limit doesn't bound the time, since every proposal that's as short as the last one returned is still looked at, as is the start of each longer one. With 25 approvals that each double them, the first 100 took 35 s, and sixty fields with 3,000 random approvals took 16 s. Short proposals are quick, however many long ones there are and whichever fields those determine. A hundred with one given field each took under 0.01 s, with sixty fields and 7,140 approvals. With a limit of 0, no bold ones are looked for, and each objection in the table takes under a millisecond.

A step of a narrowing on sixty suspects usually takes under a millisecond. The slowest step took 15 ms with 3,000 approvals, since each question keeps a copy of them, and 70 ms with 1,889 rules. test/sixty_fields.stet times those.

A correction took 20 ms with 4,121 rows and 3,000 approvals. If both spellings are in the table, it looks at every pair of rows as `unreviewed()` does, which took 1.5 s there. test/large_corrections.stet times those.
