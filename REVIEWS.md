# Reviews

## 2027-01-09, at a64b755
I called the package from a program that adds it, and compared 13,000 random sessions of 30 calls
with a brute-force model. They had up to seven fields, odd and repeated samples, closed fields,
approvals, withdrawals, adoptions, objections at six limits, narrowings, and 100,000 corrections,
merges among them. No table, proposal, correction or refusal was wrong, and nothing panicked. I also
built 3,000 designs from known tables, timed up to 53 fields, 11,000 rules and 125,000 approvals,
changed the order of the rules, and printed odd text. Times are from `stet build`, on four cores.

### Bugs, worst first
1. **Approving the pairs of a few hundred real rows takes minutes.**
   - Input: eight fields (room, building, teacher, course, day, hour, seats, is_lab), with ten
     samples each and `room -> building`. Row i, for i in 0..500, is `R{i % 40}`, `B{i % 5}`,
     `T{i % 59}`, `C{i}`, `D{i / 7 % 5}`, `H{i / 3 % 8}`, `{i % 40 % 7}`, `{i % 2}`. Call `approve`
     on each two of them, which is 124,750 pairs.
   - Right: a second or so. README.md speaks of many approvals from real data, and this is how to
     say that an existing table is fine. `correct` goes through all the same pairs in 0.3 s.
   - Seen: 170 s, against 8.6 s for 250 rows and 0.08 s for 100. Another 500 rows took 132 s.
2. **The order of the rules can turn an instant table into minutes of work.**
   - Input: the 36 fields z, site, a0, b0, … a16, b16, with 40 samples each. The 35 rules are
     `(nothing) -> site`, then `ai, bi -> z` for each i, and then `site, ai -> z` for each i.
   - Right: well under a second. With the two groups of rules swapped, the very same 36 rows take
     under 0.01 s. So this isn't the long table that README.md warns of.
   - Seen: `Design.new` took 180 s, and `unreviewed()` 145 s more. Each further i costs about four
     times as much. This input is contrived, and random rules show less of it: with 400 of two given
     fields over 30 fields, `unreviewed()` took 14 s in one order and 1.2 s in another.
3. **A pair prints its control characters raw, which can hide its rows.**
   - Input: print the pair `["A1", "Mon\r"]` and `["A2", "Tue\r"]`. A last column gets such values
     when a file with CR LF line ends is split at LF.
   - Right: both rows can be read, as they can in the printed table. The designer judges them by eye.
   - Seen: `(A1, Mon␍) and (A2, Tue␍)`, with real carriage returns, so on a terminal the second row
     overwrites the first. Newlines and escape sequences pass through too. Questions and refusals
     print their pairs in the same way.
4. **Values that differ only in the kind of hyphen look the same.**
   - Input: room (`A-1`, `A-2`, `A\u{2011}1`) and building (North, South), with `room -> building`.
     Print the design. U+2011 is a word processor's non-breaking hyphen.
   - Right: the column in quotes, with an escape. NOTES.md promises that for values which would
     look the same, and excepts only letters of different alphabets.
   - Seen: no quotes, so row 0 has A-1 in North and row 2 seems to have it in South. It's the same
     with the hyphen U+2010, and with the blank U+2800 at a value's end.

### For the owner to decide
These are known or deliberate. I tried each, and each could hurt a user.
- **A shortage can be false.** Take a, b and d with three samples, c and e with two, and the rules
  `a, d -> b`; `b, d -> a`; `b, e -> a`; `b, e -> c`; `b, e -> d`; `a, c, d -> e`. The answer is "e
  needs 3 sample values but has 2", or with e closed, "b needs 4 sample values but has 3". Yet the
  rows 00020, 21101, 02110, 00121, 02101 and 11120 are an exact table. Of 1,000 designs made from
  known six-field tables, 26 were refused. Should the message say that this is only what the
  package needs?
- **A correction is usually refused if both spellings are in the table.** In the ticket's design with
  the buildings Nroth, North and South, correcting Nroth to North gets "the table would obey seats,
  day -> building". Every approval then has to be repeated. This is the open question in NOTES.md.
- **A corrected slip can come back without warning.** Keep a pair from the table, correct Nroth to
  North, and approve the pair that you kept. The approval has Nroth. Only questions go out of date.
- **Many rules are slow even when the table is short.** Twenty fields with 200 random rules took
  22 s for 290 rows. All 8,095 least rules of a 40-row table with 16 fields took 238 s for 135 rows.
- **An objection's limit doesn't bound its time.** With 26 approvals that each double the bold
  proposals, asking for just one took 78 s.
- **Field names aren't quoted.** "room" and "room " get the same heading, and a question about a
  field named "city, state" reads as if it were about two.

## 2027-01-09, again, at c386090
The code hasn't changed since the review above, so I looked where it didn't, from a program that adds
the package. I reviewed five lifelike schemas of 12 to 54 fields from no rules, by narrowing and by
objections. Each review that ended had just the right rules, but I stopped two by objections at
150 s. I also built 2,000 random designs with their fields reversed or one added, timed
`add_samples`, `counterexample`, chains of 100 fields and objections after real rows, measured an
objection's memory, and printed 32,640 pairs of values with odd characters. slow/readme.sh passes, and
README.md's example can be released. I saw no wrong table or rule, and no panic. Times are from
`stet build`, with up to four runs at once on four cores.

### Bugs, worst first
1. **An objection can take minutes to return a hundred rules of one given field each.**
   - Input: the 60 fields country, year, source, q0, … q56, with the samples no and yes, and no
     rules. Row i, for i in 0..120, has no in the first three. In qj it has yes if
     `(57 * i + j).pow(3) % 10007 % 4 == 0`, and otherwise no. Approve each two rows, which takes
     3 s. Then object, with the default limit, to a row of all no beside one that has yes in just
     country, year, source and q56.
   - Right: well under a second. README.md warns of the time for proposals that are as short as the
     last one returned, as does the gap above. But the last here is `q43 -> year`, and at most 224
     can be that short. With no in q56, nearly the same hundred take 0.008 s.
   - Seen: 154 s, against 42 s for 100 rows. With 150 rows, I stopped it after nearly nine minutes.
2. **Adding a column's values one at a time takes minutes.**
   - Input: README.md's design, and `design.add_samples("room", ["R{i}"])` for i in 0..100_000, as
     a program would that takes its samples from each record of a file.
   - Right: under a second. The same values in one call take 0.02 s, and README.md gives no warning.
   - Seen: 366 s, against 77 s for 50,000 values and 11 s for 20,000.
3. **Two different values can print as the very same text in a table.** This one is unlikely.
   - Input: room (`A\t1`, `A2`, `A\u{202a}1`) and building (North, South), with `room -> building`.
     Print the design. Any of U+202A to U+202E and U+2066 to U+2069 will do for the third room.
   - Right: the column in quotes, with escapes, as NOTES.md promises.
   - Seen: no quotes, and both rooms print as A, U+FFFD, 1. So one room seems to be in two buildings.

### For the owner to decide
- **The order of the fields can decide whether there's a table.** Take five closed fields of yes or
  no, with `c, d -> a` and `a, e -> b`. As a, b, c, d, e they get 7 rows. As e, d, c, b, a they get
  "d needs 3 sample values but has 2", for which README.md advises a placeholder. This is the false
  shortage above, and it's common. Of 500 random designs of eight fields, with two samples each or
  what their shortage asked for, 127 were refused once the fields were reversed. With one more
  field, which had 50 samples and was in no rule, 119 were.
- **A shortage can ask for values that are never used.** Take a to h with two samples each, a and h
  closed, and `c, h -> d`; `c, g -> h`; `b, h -> c`; `f, g -> h`. It asks for 25 in each of b, c and
  g. The table then uses 9, 11 and 10, so the designer has made up 45 for nothing.
- **Hebrew values can appear under the wrong headings.** Take origin and destination with Hebrew
  samples, and then fare (30, 80). Laid out by Unicode's rules for mixed directions (I used FriBidi),
  each row has its fare under origin, and its origin under fare. A pair's rows are reversed too.
- **A refusal lists every approval that's in the way.** Approve each two of the first 100 rows in the
  earlier review's bug 1, and object to a pair that agrees only in is_lab. The "sentence" that's
  printed is one line of 176 KB, with 2,450 pairs.
