# Reviews

## 2027-01-09, at a64b755
I called the package from a program that adds it, and compared 13,000 random sessions of 30 calls
with a brute-force model. They had up to seven fields, odd and repeated samples, closed fields,
approvals, withdrawals, adoptions, objections at six limits, narrowings, and 100,000 corrections,
merges among them. No table, proposal, correction or refusal was wrong, and nothing panicked. I also
built 3,000 designs from known tables, timed up to 53 fields, 11,000 rules and 125,000 approvals,
changed the order of the rules, and printed odd text. Times are from `stet build`, on four cores.

### Bugs, worst first
1. **Approving the pairs of a few hundred real rows takes minutes.**
   - Input: eight fields (room, building, teacher, course, day, hour, seats, is_lab), with ten
     samples each and `room -> building`. Row i, for i in 0..500, is `R{i % 40}`, `B{i % 5}`,
     `T{i % 59}`, `C{i}`, `D{i / 7 % 5}`, `H{i / 3 % 8}`, `{i % 40 % 7}`, `{i % 2}`. Call `approve`
     on each two of them, which is 124,750 pairs.
   - Right: a second or so. README.md speaks of many approvals from real data, and this is how to
     say that an existing table is fine. `correct` goes through all the same pairs in 0.3 s.
   - Seen: 170 s, against 8.6 s for 250 rows and 0.08 s for 100. Another 500 rows took 132 s.
2. **The order of the rules can turn an instant table into minutes of work.**
   - Input: the 36 fields z, site, a0, b0, … a16, b16, with 40 samples each. The 35 rules are
     `(nothing) -> site`, then `ai, bi -> z` for each i, and then `site, ai -> z` for each i.
   - Right: well under a second. With the two groups of rules swapped, the very same 36 rows take
     under 0.01 s. So this isn't the long table that README.md warns of.
   - Seen: `Design.new` took 180 s, and `unreviewed()` 145 s more. Each further i costs about four
     times as much. This input is contrived, and random rules show less of it: with 400 of two given
     fields over 30 fields, `unreviewed()` took 14 s in one order and 1.2 s in another.
3. **A pair prints its control characters raw, which can hide its rows.**
   - Input: print the pair `["A1", "Mon\r"]` and `["A2", "Tue\r"]`. A last column gets such values
     when a file with CR LF line ends is split at LF.
   - Right: both rows can be read, as they can in the printed table. The designer judges them by eye.
   - Seen: `(A1, Mon␍) and (A2, Tue␍)`, with real carriage returns, so on a terminal the second row
     overwrites the first. Newlines and escape sequences pass through too. Questions and refusals
     print their pairs in the same way.
4. **Values that differ only in the kind of hyphen look the same.**
   - Input: room (`A-1`, `A-2`, `A\u{2011}1`) and building (North, South), with `room -> building`.
     Print the design. U+2011 is a word processor's non-breaking hyphen.
   - Right: the column in quotes, with an escape. NOTES.md promises that for values which would
     look the same, and excepts only letters of different alphabets.
   - Seen: no quotes, so row 0 has A-1 in North and row 2 seems to have it in South. It's the same
     with the hyphen U+2010, and with the blank U+2800 at a value's end.

### For the owner to decide
These are known or deliberate. I tried each, and each could hurt a user.
- **A shortage can be false.** Take a, b and d with three samples, c and e with two, and the rules
  `a, d -> b`; `b, d -> a`; `b, e -> a`; `b, e -> c`; `b, e -> d`; `a, c, d -> e`. The answer is "e
  needs 3 sample values but has 2", or with e closed, "b needs 4 sample values but has 3". Yet the
  rows 00020, 21101, 02110, 00121, 02101 and 11120 are an exact table. Of 1,000 designs made from
  known six-field tables, 26 were refused. Should the message say that this is only what the
  package needs?
- **A correction is usually refused if both spellings are in the table.** In the ticket's design with
  the buildings Nroth, North and South, correcting Nroth to North gets "the table would obey seats,
  day -> building". Every approval then has to be repeated. This is the open question in NOTES.md.
- **A corrected slip can come back without warning.** Keep a pair from the table, correct Nroth to
  North, and approve the pair that you kept. The approval has Nroth. Only questions go out of date.
- **Many rules are slow even when the table is short.** Twenty fields with 200 random rules took
  22 s for 290 rows. All 8,095 least rules of a 40-row table with 16 fields took 238 s for 135 rows.
- **An objection's limit doesn't bound its time.** With 26 approvals that each double the bold
  proposals, asking for just one took 78 s.
- **Field names aren't quoted.** "room" and "room " get the same heading, and a question about a
  field named "city, state" reads as if it were about two.
