// Checks whole tables against the model, and describes them, for the other tests.

import ./model
import ./rangemask { Rule, Table, Trimmed, Width, compile, compile_trimmed }

pub fn untrimmed_and_trimmed(
  widths: [Width],
  rules: [Rule],
  spare_bits: Size = 0,
  default_outcome: Int? = none,
) -> List<Table> {
  [
    compile(widths, rules, spare_bits, default_outcome: default_outcome),
    compile_trimmed(widths, rules, spare_bits, default_outcome: default_outcome).table,
  ]
}

// Writes each entry as its bits and its outcome, as in "01** 1 -> 7".
pub fn listing(compiled: Table) -> List<Text> {
  widths = compiled.encoder.column_widths()
  compiled.entries.map(entry => {
    columns = List.filled_by(widths.size, at => entry.patterns[at].to_bits(widths[at]))
    "{columns.join(" ")} -> {entry.outcome.map(outcome => "{outcome}") else "miss"}"
  })
}

pub fn outcomes_in(compiled: Table) -> List<Int?> { compiled.entries.map(entry => entry.outcome) }

pub fn tagged_ranges(compiled: Table) -> List<(Size, u64, u64)> {
  compiled.encoder.tag_bits()
    .flat_map(bit => bit.ranges.map(each => (bit.field, each.low, each.high)))
}

pub fn check_table(widths: [Width], rules: [Rule], spare_bits: Size, default_outcome: Int? = none) {
  check_keys(widths, rules, spare_bits, model.every_key(widths), default_outcome)
}

// Checks the rules in NOTES.md on one untrimmed table, for the given keys.
pub fn check_keys(
  widths: [Width],
  rules: [Rule],
  spare_bits: Size,
  keys: [List<u64>],
  default_outcome: Int? = none,
) {
  compiled = compile(widths, rules, spare_bits, default_outcome: default_outcome)
  check_compiled(compiled, widths, rules, spare_bits, keys, default_outcome)
  for key in keys {
    check_blocking(compiled, rules, key, model.encode(compiled, key))
  }
}

// Checks what holds of any table, trimmed or not.
fn check_compiled(
  compiled: Table,
  widths: [Width],
  rules: [Rule],
  spare_bits: Size,
  keys: [List<u64>],
  default_outcome: Int?,
) {
  expect compiled.default_outcome() == default_outcome
  expect default_outcome is none or compiled.entries.all(entry => entry.outcome is not none)

  columns = compiled.encoder.column_widths()
  for key in keys {
    encoded = model.encode(compiled, key)
    expect compiled.encoder.encode(key) == encoded
    for at, word in encoded { expect word.bit_width() <= columns[at] }

    expected = model.outcome_by_rules(rules, key, default_outcome)
    expect model.outcome_by_entries(compiled, encoded) == expected
    expect compiled.lookup(key) == expected
  }

  expect compiled.shares.size == rules.size
  expect compiled.shares.sum(share => share.entries) == compiled.entries.size
  for index, share in compiled.shares {
    plain_size = model.plain_size(rules[index], widths)
    expect share.entries == compiled.entries.count(entry => entry.rule == index)
    expect share.entries <= plain_size and share.plain_entries == plain_size

    matching = compiled.entries.filter(entry => entry.rule == index)[share.blocking_entries..]
    expect matching.all(entry => entry.outcome == rules[index].outcome)
  }

  expect columns[..widths.size] == widths and columns[widths.size..].sum() <= spare_bits
  for bit in compiled.encoder.tag_bits() {
    expect bit.ranges.all(range => range.high.bit_width() <= widths[bit.field])
  }

  for entry in compiled.entries {
    expect entry.patterns.size == columns.size
    for at, pattern in entry.patterns {
      expect pattern.mask.bit_width() <= columns[at] and (pattern.value & ~pattern.mask) == 0
    }
  }
}

// A rule accepts a key exactly when the first of its entries that matches isn't a blocking one.
fn check_blocking(compiled: Table, rules: [Rule], key: [u64], encoded: [u64]) {
  var start = 0
  for index, share in compiled.shares {
    own = compiled.entries[start..start + share.entries]
    first = own.find_where(entry => model.matches(entry, encoded))
    is_accepted = model.rule_accepts(rules[index], key)
    expect (first is some(at) and at >= share.blocking_entries) == is_accepted
    start += share.entries
  }
}

// Checks the rules in NOTES.md on one trimmed table. The keys have to include one of each kind that
// the rules and the entries can tell apart.
pub fn check_trimmed(
  widths: [Width],
  rules: [Rule],
  spare_bits: Size,
  keys: [List<u64>],
  default_outcome: Int? = none,
) {
  trimmed = compile_trimmed(widths, rules, spare_bits, default_outcome: default_outcome)
  compiled = trimmed.table
  check_compiled(compiled, widths, rules, spare_bits, keys, default_outcome)
  check_report(trimmed, rules, keys)
  untrimmed = compile(widths, rules, spare_bits, default_outcome: default_outcome)
  expect compiled.entries.size <= untrimmed.entries.size

  encoded = keys.map(key => model.encode(compiled, key))
  needed = Set.of(encoded.filter_map(words => model.entry_needed_by(compiled, words)))
  expect needed.size == compiled.entries.size

  // An entry is a blocking one exactly if it matches no key that its own rule accepts.
  for at, entry in compiled.entries {
    place = at - compiled.shares[..entry.rule].sum(share => share.entries)
    expect (place < compiled.shares[entry.rule].blocking_entries) == keys.size.all_below(n => {
      not (model.matches(entry, encoded[n]) and model.rule_accepts(rules[entry.rule], keys[n]))
    })
  }

  expect compiled.shares.all(share => share.blocking_entries <= share.entries)
  for n, _ in compiled.encoder.tag_bits() {
    expect compiled.entries.any(entry => {
      (entry.patterns[widths.size + n / 64].mask >> (n % 64)) & 1 == 1
    })
  }
}

fn check_report(trimmed: Trimmed, rules: [Rule], keys: [List<u64>]) {
  reached = Set.of(keys.filter_map(key => model.first_match(rules, key)))
  expect trimmed.report.size == rules.size
  for at, finding in trimmed.report {
    expect finding.is_hidden() == not reached.has(at)
    match finding {
      :reached_by(key) => {
        expect trimmed.table.encoder.encode(key) succeeds
        expect model.first_match(rules, key) == at
      }
      :hidden_by(cover) => {
        expect trimmed.table.shares[at].entries == 0
        expect cover.is_sorted() and cover.all(n => n < at and reached.has(n))

        // Each key has a taker in the list, and each member of the list is some key's only one.
        takers = keys
          .filter(key => model.rule_accepts(rules[at], key))
          .map(key => cover.filter(n => model.rule_accepts(rules[n], key)))

        expect takers.all(each => not each.is_empty())
        expect cover.all(n => takers.has([n]))
      }
    }
  }
}
