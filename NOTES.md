# Notes

## Open questions
- **Can an exclusion span several fields?** SPEC.md doesn't say. Here an exclusion belongs to one
  field, as in "ports 1 to 1023, except 22", and an excluded key goes on to the later rules.
- **What can the matcher do?** It's taken to stop at the first entry that matches, with no way to
  skip ahead. So a blocking entry carries the outcome that the later rules give, which may be "no
  rule matches". A matcher has to treat that outcome as it treats a miss.
- **What is "plain prefix expansion" of a rule with exclusions?** It's taken in its strictest sense:
  the fewest prefixes that hold exactly the values that each field accepts, in every combination.
- **May one more spare bit make the table longer?** Here it may, so rules that fit `max_entries` can
  be refused once another bit is offered. It happened at some number of bits for 2% of random sets of
  10 rules, by up to 44%, and for a quarter of those with 40. One was longer than with no bits at
  all. The alternative is to compile with each number of bits and keep the shortest table, which
  multiplies the time by the number of bits.
- **Which range is "costliest"?** Here it's the one whose own rules are estimated to shrink most,
  which isn't always the one that would shrink the table most. The alternative is a trial table for
  each range and each bit, which only small sets of rules could afford.

## Rules that must always hold
1. Every encoded key gets the outcome of the first rule that it matches, or none if it matches none.
2. Excluding part of one rule never hides a later rule that should match.
3. No rule takes more entries than its plain prefix expansion, so neither does the table.
4. A key or an entry never uses more spare bits than I offered, or a bit outside its field.
5. The rules' shares add up to the table, and each says what that rule really takes.
6. A rule or a key that doesn't fit the fields is refused, and never cut down to fit.
7. Rules that fit the fields get their table, unless it's longer than `max_entries`. That limit never
   changes a table, and rules that would pass it are refused without building the excess.
8. An encoder that's built from `tag_bits` and `column_widths` gives the same words as `encode`.

## Other rules that a user would notice
- A range whose low end is above its high end is refused, since it could mean either no values or a
  range that wraps around. So is an exclusion that reaches past its field.
- A rule that accepts no key is allowed, and takes no entries. One that earlier rules hide completely
  still takes its entries.
- A rule's entries are together, in the rules' order, with its blocking entries first. Later rules'
  entries that are repeated to block something count against the rule that blocks.
- A rule only gets blocking entries if they make it strictly shorter.
- In a long list (over 128 gaps, counted as prefixes), a gap that over 64 later entries run through
  may be expanded around, even where blocking it would have been a little shorter.
- Rules that accept the same values in the same field share one tag. A set and its opposite don't.
- A set that's a single prefix is never tagged, so spare bits may be left over.
- To save memory, tags are chosen by rougher estimates once the rules would take more than 16,384
  entries plus 16 for each rule without tags, or fewer with over 16 fields. To save time, the
  estimates are also rougher if rules of over 256 entries are only about a 64th of the table or less.
