# Notes

## Open questions
None.

## Rules that must always hold
1. Every encoded key gets the outcome of the first rule that it matches, with or without trimming, so
   excluding part of one rule never hides a later rule. A key that matches no rule gets the default
   outcome, or a miss if there's no default.
2. No rule takes more entries than its plain prefix expansion, so neither does the table. A trimmed
   table is never longer than the untrimmed one with the same spare bits and default.
3. A key or an entry never uses more spare bits than were offered, or a bit outside its field.
4. The rules' shares add up to the table, and each says what that rule really takes.
5. A rule or a key that doesn't fit the fields is refused, and never cut down to fit or given the
   default.
6. Rules that fit the fields get their table, unless they pass a limit. A limit never changes a table
   or a report, and nothing comes back half trimmed.
   - `max_entries` judges the table that would be returned. Without trimming, rules that would pass
     it are refused without building the excess.
   - `max_steps` bounds the time and memory that trimming adds, including entries that are built only
     to be deleted. It's never counted by the clock.
7. An encoder that's built from `tag_bits` and `column_widths` gives the same words as `encode`.
8. A trimmed table has nothing to spare. Some entry tests each of its tags, and deleting any one entry
   changes the outcome of some key, as the encoder encodes it. A miss is an outcome like any other,
   and a key that then matches no entry gets the default, if there is one.
9. A rule is reported as hidden exactly when no key matches it first. It then takes no entries, and
   the report lists earlier rules, in order and not hidden, that accept all of its keys, with none to
   spare. The report gives each other rule a key that it's the first to match.
10. The table says what its default is, or that it has none. With a default, no entry carries a miss.
    The default isn't a rule, so it takes no entry, and has no share and no place in the report.
11. Without trimming, and with no spare bits, one long list of addresses adds to the other rules' time
    and doesn't multiply it, wherever it stands among them.

## Other rules that a user would notice
A *hole* is a prefix of values that a rule leaves out of a field, inside the smallest prefix that holds
all that it accepts there.

### Errors
- A range whose low end is above its high end is refused, since it could mean either no values or a
  range that wraps around. So is an exclusion that reaches past its field.
- A `RuleError` comes before the error of either limit, and `TooManySteps` before `TooManyEntries`.

### Blocking
- A rule only gets blocking entries if they make it strictly shorter. They come first among its
  entries, and the later rules' entries that they repeat count against the rule that blocks.
- If later rules lie between a rule's values in a field, or only match some of them, the rule is
  planned for each part of that field by itself, when that's shorter. There are up to 8 parts, or up
  to 64 if such later entries far outnumber those that span the field.
- In a long list (over 128 holes that could be worth blocking), a hole that over 64 later entries run
  through may be expanded around, even where blocking it would have been shorter. So may one that has
  over 64 entries of a far longer list in it. An entry whose tag rules out the hole doesn't count.
- A default can change the entries' patterns, as a last rule that matches anything would, since later
  rules whose outcome is the default often needn't be repeated to block a hole.

### Tags
- The costliest range is the one whose own rules are estimated to shrink most, once their other
  fields no longer have to block to keep from multiplying it.
- Rules that accept the same values in the same field share one tag. A set and its opposite don't.
- A set that's a single prefix is never tagged, so spare bits may be left over.
- To save memory, tags are chosen by rougher estimates once the rules would take more than 16,384
  entries plus 16 for each rule without tags, or fewer with over 16 fields. To save time, the
  estimates are also rougher if rules of over 256 entries are only about a 64th of the table or less.

### Trimming
- Trimming deletes entries from the last to the first, so the table has no needless entry but may
  not be the shortest possible. A rule can be left with only blocking entries.
