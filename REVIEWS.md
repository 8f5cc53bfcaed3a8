# Reviews

## 2027-01-09, at 97df243
Two bugs were found, in the table's size and in time. No key got a wrong outcome, and nothing
panicked.

**Tried,** through an optimized caller that isn't committed:
- 6,000 random lists of rules over 0 to 6 narrow fields, trimmed or not, with 0 to 100 spare bits
  and with and without a default, including the least and greatest Int. A separate model checked
  every key's outcome, the blocking counts, that each trimmed entry is needed, and which rules are
  hidden. All agreed.
- README.md's three examples, which print what they say.
- Firewalls of 10,000 rules with and without a last rule for anything, lists of up to 100,000
  addresses, address groups that many rules share, 50,000 adjoining ranges, nested thresholds,
  repeated rules and 1,000 fields. Sizes and times were compared as one argument changed.

Below, `points(count, step, first)` is the single values `first + n * step`, for n from 0 to
`count - 1`. Times are from one run each, with up to three running on four cores.

### Bug 1: one more small rule makes the table 16 times as long
**Input.** A blocklist comes before rules that share an address group. Call `compile` with fields
`[32, 16, 8]`, one spare bit, and these rules:
- (anything except `points(129, 20_000_000, 1001)`, anything, exactly 6) → 1
- for each p from 0 to 64, (any of `points(100, 40_000_000, 7)`, exactly p, anything) → 2

**Right answer.** About 195 entries: 129 that block, one for the rest of rule 0, and one for each
later rule, whose group has the tag. No excluded address is in the group, so each takes just one
entry to block. With one rule fewer, or one exclusion fewer, the program does that and makes 194.
SPEC.md asks for encodings that exclude a piece first. NOTES.md lets a long list miss one only where
it "would have been a little shorter".

**What it did.** It made 3,190 entries, with 3,125 for rule 0 and none blocking. `compile_trimmed`
makes 3,190 too. With `max_entries: 1000` and a default of 0, both fail with `TooManyEntries`. With
`points(1000, 4_000_000, 1001)` excluded, the 65th later rule takes the table from 1,065 to 21,975.

### Bug 2: with one spare bit, a list in front of other rules takes minutes
**Input.** Call `compile` with fields `[32, 16]`, one spare bit, and these rules:
- (any of `points(100_000, 40_009, 1001)`, anything) → 1
- for each p from 0 to 9,999, (any of `points(20, 200_000_000, 7)`, exactly p) → 2

**Right answer.** The same 110,000 entries, in a few seconds. Rule 0 alone takes 1.2 s, and the
others alone take 0.4 s. Together they take 2.9 s with no spare bits, and 0.9 s with two. README.md
says that a long list adds to the later rules' time, and doesn't multiply it.

**What it did.** It took 135 s. With `points(50_000, 80_021, 1001)` as the list it took 76 s, and
`compile_trimmed` failed with `TooManySteps` under the default limit.

### For the owner to decide
README.md or NOTES.md names each of these gaps, but they could hurt a user.

1. **May the default `max_steps` refuse a job that takes under 2 s?** With fields `[32, 32]`, let L
   be any of `points(20_000, 200_003, 1001)`, and the rules be (L, anything) → 1 and
   (anything, L) → 2. `compile_trimmed` fails with `TooManySteps` after 1.2 s. Given 200 billion
   steps, it finishes in 1.4 s and 49 MB. Lists of 18,000 pass, and of 19,000 don't. README.md
   advises writing lists this way, and says that the default allows about 3 minutes and 2 GB, though
   also that some rules are charged far more than they take.
2. **Should `max_steps` cover choosing `compile`'s tags?** With fields `[16, 16]`, the rules are
   (anything, anything) → 0, and then 20,000 copies of (1024 to 65535, 1 to 65534) → 1, all hidden.
   Set `max_steps` to 15 billion, which should allow about 18 s. The table of one entry takes 0.3 s
   with no spare bits, and 124 s with one. So with spare bits, no argument limits the time that
   rules from outside can take, though README.md's advice for those is to set `max_steps`.
3. **May a default make a trimmed table longer?** It's rare. Of 400 random lists of up to 11 rules,
   one grew, from 131 entries to 161. README.md's example of this is under 0.1%.
