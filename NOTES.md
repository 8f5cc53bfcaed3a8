# Notes

## Open questions
None.

## Rules that must always hold
1. Every encoded key gets the outcome of the first rule that it matches. If it matches none, it gets
   the default outcome, or a miss if I gave no default.
2. Excluding part of one rule never hides a later rule that should match.
3. No rule takes more entries than its plain prefix expansion, so neither does the table.
4. A key or an entry never uses more spare bits than I offered, or a bit outside its field.
5. The rules' shares add up to the table, and each says what that rule really takes.
6. A rule or a key that doesn't fit the fields is refused, and never cut down to fit or given the
   default.
7. Rules that fit the fields get their table, unless it's longer than `max_entries` or trimming it
   would pass `max_steps`. Neither limit ever changes a table or a report. Without trimming, rules
   that would pass `max_entries` are refused without building the excess.
8. An encoder that's built from `tag_bits` and `column_widths` gives the same words as `encode`.
9. Trimming changes no key's outcome, and never makes the table longer than the untrimmed one with
   the same spare bits and default.
10. Deleting any one entry from a trimmed table changes the outcome of some key, as the encoder
    encodes it. A miss is an outcome like any other, and a key that then matches no entry gets the
    default, if there is one.
11. A rule is reported as hidden exactly when no key matches it first, and then it takes no entries.
12. The report gives each other rule a key that it's the first to match. It gives a hidden rule a
    list of earlier rules, in order and not hidden, that accept all of its keys, with none to spare.
13. A trimmed table's encoder has no tag that no entry tests.
14. With trimming, `max_entries` judges the trimmed table. `max_steps` bounds the time and memory
    that trimming adds, including entries that are built only to be deleted. It's never counted by
    the clock, and nothing comes back half trimmed.
15. The table says what its default is, or that it has none. With a default, no entry carries a miss.
16. The default isn't a rule. It takes no entry, and has no share and no place in the report.
17. Without trimming, and with no spare bits, one long list of addresses adds to the other rules' time
    and doesn't multiply it, wherever it stands among them.

## Other rules that a user would notice
- An exclusion belongs to one field, and an excluded key goes on to the later rules.
- The matcher stops at the first entry that matches, and without a default an entry may carry a miss.
- Plain prefix expansion is the fewest prefixes that hold exactly the values that each field accepts,
  in every combination.
- One more spare bit may make the table longer.
- The costliest range is the one whose own rules are estimated to shrink most, once their other
  fields no longer have to block to keep from multiplying it. With trimming, only the rules that
  aren't hidden count, unless that would break rule 9.
- A range whose low end is above its high end is refused, since it could mean either no values or a
  range that wraps around. So is an exclusion that reaches past its field.
- A rule that accepts no key is allowed, and takes no entries. Without trimming, one that earlier
  rules hide completely still takes its entries.
- A rule's entries are together, in the rules' order, with its blocking entries first. Later rules'
  entries that are repeated to block something count against the rule that blocks.
- A rule only gets blocking entries if they make it strictly shorter.
- I needn't split a rule by hand. If later rules lie between its values in a field, or only match some
  of them, it's planned for each part of that field by itself, when that's shorter. There are up to 8
  parts, or up to 64 if such later entries far outnumber those that span the field.
- In a long list (over 128 gaps that could be worth blocking, counted as prefixes), a gap that over 64
  later entries run through may be expanded around, even where blocking it would have been shorter.
  So may one that has over 64 entries of a far longer list in it. An entry whose tag rules out the gap
  doesn't count.
- A default can change the entries' patterns, as a last rule that matches anything would: later rules
  whose outcome is the default often needn't be repeated to block something. That tends to shorten
  the table, but may make it longer than with no default.
- A rule whose outcome is the default is still a rule. Without trimming it takes its entries, and the
  default never hides it.
- Rules that accept the same values in the same field share one tag. A set and its opposite don't.
- A set that's a single prefix is never tagged, so spare bits may be left over.
- Trimming deletes entries from the last to the first, so the table has no needless entry but may
  not be the shortest possible. A rule can be left with only blocking entries, and a bit that's freed
  isn't given to another range.
- If rules are over both `max_steps` and `max_entries`, the error is `TooManySteps`.
- To save memory, tags are chosen by rougher estimates once the rules would take more than 16,384
  entries plus 16 for each rule without tags, or fewer with over 16 fields. To save time, the
  estimates are also rougher if rules of over 256 entries are only about a 64th of the table or less.
