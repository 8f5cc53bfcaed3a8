# Reviews

## 2027-01-09, at 97df243
Two bugs were found, in the table's size and in time. No key got a wrong outcome, and nothing
panicked.

**Tried,** through an optimized caller that isn't committed:
- 6,000 random lists of rules over 0 to 6 narrow fields, trimmed or not, with 0 to 100 spare bits
  and with and without a default, including the least and greatest Int. A separate model checked
  every key's outcome, the blocking counts, that each trimmed entry is needed, and which rules are
  hidden. All agreed.
- README.md's three examples, which print what they say.
- Firewalls of 10,000 rules with and without a last rule for anything, lists of up to 100,000
  addresses, address groups that many rules share, 50,000 adjoining ranges, nested thresholds,
  repeated rules and 1,000 fields. Sizes and times were compared as one argument changed.

Below, `points(count, step, first)` is the single values `first + n * step`, for n from 0 to
`count - 1`. Times are from one run each, with up to three running on four cores.

### Bug 1: one more small rule makes the table 16 times as long
**Input.** A blocklist comes before rules that share an address group. Call `compile` with fields
`[32, 16, 8]`, one spare bit, and these rules:
- (anything except `points(129, 20_000_000, 1001)`, anything, exactly 6) → 1
- for each p from 0 to 64, (any of `points(100, 40_000_000, 7)`, exactly p, anything) → 2

**Right answer.** About 195 entries: 129 that block, one for the rest of rule 0, and one for each
later rule, whose group has the tag. No excluded address is in the group, so each takes just one
entry to block. With one rule fewer, or one exclusion fewer, the program does that and makes 194.
SPEC.md asks for encodings that exclude a piece first. NOTES.md lets a long list miss one only where
it "would have been a little shorter".

**What it did.** It made 3,190 entries, with 3,125 for rule 0 and none blocking. `compile_trimmed`
makes 3,190 too. With `max_entries: 1000` and a default of 0, both fail with `TooManyEntries`. With
`points(1000, 4_000_000, 1001)` excluded, the 65th later rule takes the table from 1,065 to 21,975.

### Bug 2: with one spare bit, a list in front of other rules takes minutes
**Input.** Call `compile` with fields `[32, 16]`, one spare bit, and these rules:
- (any of `points(100_000, 40_009, 1001)`, anything) → 1
- for each p from 0 to 9,999, (any of `points(20, 200_000_000, 7)`, exactly p) → 2

**Right answer.** The same 110,000 entries, in a few seconds. Rule 0 alone takes 1.2 s, and the
others alone take 0.4 s. Together they take 2.9 s with no spare bits, and 0.9 s with two. README.md
says that a long list adds to the later rules' time, and doesn't multiply it.

**What it did.** It took 135 s. With `points(50_000, 80_021, 1001)` as the list it took 76 s, and
`compile_trimmed` failed with `TooManySteps` under the default limit.

### For the owner to decide
README.md or NOTES.md names each of these gaps, but they could hurt a user.

1. **May the default `max_steps` refuse a job that takes under 2 s?** With fields `[32, 32]`, let L
   be any of `points(20_000, 200_003, 1001)`, and the rules be (L, anything) → 1 and
   (anything, L) → 2. `compile_trimmed` fails with `TooManySteps` after 1.2 s. Given 200 billion
   steps, it finishes in 1.4 s and 49 MB. Lists of 18,000 pass, and of 19,000 don't. README.md
   advises writing lists this way, and says that the default allows about 3 minutes and 2 GB, though
   also that some rules are charged far more than they take.
2. **Should `max_steps` cover choosing `compile`'s tags?** With fields `[16, 16]`, the rules are
   (anything, anything) → 0, and then 20,000 copies of (1024 to 65535, 1 to 65534) → 1, all hidden.
   Set `max_steps` to 15 billion, which should allow about 18 s. The table of one entry takes 0.3 s
   with no spare bits, and 124 s with one. So with spare bits, no argument limits the time that
   rules from outside can take, though README.md's advice for those is to set `max_steps`.
3. **May a default make a trimmed table longer?** It's rare. Of 400 random lists of up to 11 rules,
   one grew, from 131 entries to 161. README.md's example of this is under 0.1%.

## 2027-01-09, second review, at 25fda51
Three more bugs were found, two in the table's size and one in time. Nothing panicked. The code
hasn't changed since the review above, so its bugs are still open, and these are numbered after them.

**Tried,** through an optimized program that imports the package and isn't committed. Keys' outcomes
weren't checked again.
- 2,500 random lists of 2 to 8 rules that share conditions of up to 150 values, in fields of 8 to 32
  bits. Sizes were compared with 0 to 3 spare bits, with a default, and with the fields reversed.
- Rules whose short table is known, one rule against the same keys as two rules, and long lists
  after other rules.
- Time against `max_steps` with 3 to 200 fields, and 200,000 address ranges by country.
- These were fine: trimming 500,000 routes (2 s), 100,000 calls of `except`, 30,000 tags, memory for
  50,000 ranges of 64 bits, the errors for bad rules, and a caller written before there was a default.

`points` is as above. Times are from one run each unless two are given, with up to four running on
four cores.

### Bug 3: the spare bit goes to the cheaper set, and the table is 17 times as long
**Input.** Let G be any of `points(50, 80_000_000, 7)`, and H any of `points(40, 80_000_000, 1001)`.
Call `compile` with fields `[32, 32, 16]`, one spare bit, and these rules:
- for each p from 0 to 19, (G, anything, exactly p) → 1
- (G, H, exactly 443) → 2

**Right answer.** 60 entries, with the bit on G: one for each of the 20 rules, and 40 for the last.
SPEC.md spends the bits on the costliest ranges. G is the longer list, every rule tests it, and even
the one rule that tests H is shorter with G tagged. With p up to 20, the program tags G and makes 61.

**What it did.** It tagged H, and made 1,050 entries. `compile_trimmed` does too, and with
`max_entries: 1000` both fail with `TooManyEntries`. With `points(1000, 4_000_000, 7)` as G,
`points(900, 4_000_000, 1001)` as H and p up to 17, it makes 19,000 entries where 918 would do.

### Bug 4: later rules that share no key with a rule take it from 6 entries to 1,800
**Input.** A rule for TCP or UDP comes before rules for ICMP. Call `compile` with fields
`[8, 32, 16, 16]`, no spare bits, and these rules:
- (6 or 17, anything, 1 to 65534, 1 to 65534) → 1
- for each a in `points(1000, 3, 1000)`, (exactly 1, exactly a, anything, anything) → 2

**Right answer.** At most 1,010 entries. SPEC.md asks for encodings that exclude a piece first, and
no later rule matches any key with protocol 6 or 17, so none has to be repeated. The program makes
1,010 if rule 0 is written once for each protocol, and 1,006 if the later rules have protocol 47.

**What it did.** It made 2,800 entries, with 1,800 for rule 0 and none blocking, trimmed or not. With
`max_entries: 2048` it fails with `TooManyEntries`. Ports do the same. With fields `[32, 16]`, put
(anything except `points(100, 40_000_000, 1001)`, 80 or 443) → 1 before (anything, exactly p) → 2 for
each p from 100 to 199. That takes 2,737 entries, and 302 with a rule each for 80 and 443.

### Bug 5: a list after other rules takes minutes
**Input.** Rules for hosts come before a blocklist. Call `compile` with fields `[32, 32, 16]`, no
spare bits, and these rules:
- for each h from 0 to 9,999, (anything, exactly h, anything except 22) → 1
- (any of `points(100_000, 40_009, 1001)`, anything, anything) → 2

**Right answer.** The same 260,000 entries, in a few seconds. They're just the plain expansion. The
hosts alone take 0.2 s, the list alone 1.5 s, and both take 1.7 s with the list first. README.md
advises writing a list this way, and doesn't say that its place matters.

**What it did.** It took 107 s in one run and 165 s in another. The benchmark's firewall of 5,000
rules takes 12 s with the same list last, and 1.9 s with it first.

### For the owner to decide
README.md or NOTES.md names each of these gaps, but they could hurt a user.

4. **Should a bit that trimming frees be spent again?** With fields `[32, 16]`, one spare bit and a
   default of 0, the rule (any of `points(1000, 4_000_000, 1001)`, exactly 22) → 1 trims to 1 entry.
   Add (any of `points(1001, 4_000_000, 7)`, anything) → 0 after it, which changes no key's outcome.
   The trimmed table then has 1,000 entries, and leaves the bit unused.
5. **May the default `max_steps` run for well over 3 minutes?** Take 40 fields, of 64, 64, 37 times 8,
   and 32 bits. For each p from 0 to 2,999, a rule → 1 has 12,345,678,901 to 2^64 - 987,654,321,987 in
   field 0 and exactly p in field 1. A last rule → 2 has any of `points(3000, 40_009, 1001)` in field
   39. All else is anything. `compile_trimmed` took 325 s in one run and 460 s in another to fail with
   `TooManySteps`. README.md's slowest is 185 s, and its benchmark runs at about its stated speed here.
6. **May a table of addresses by country take minutes?** With one 32-bit field and n from 0 to
   199,999, rule `n % 200` has the range `20_000 * n + 1` to `20_000 * (n + 1)`, and its own outcome.
   No two rules overlap, and `compile` takes 278 s. README.md gives 30 s for half as many rules.
7. **May the fields' order, or a default, multiply the size?** It's rare. In the random lists, with
   one spare bit and no trimming, reversing the fields took one table from 435 entries to 41, and a
   default took another from 46 to 242. In both, cut down to a few rules, the bit went to another set.
