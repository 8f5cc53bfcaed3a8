// What the matcher is given: entries, and keys that are encoded to be compared with them.

part proofs/entries

import ./prefixes { Prefix }
import ./rows { Row, are_valid, decide, is_within }
import ./rules { Width, key_fits, largest_value, whole_fields }
import ./tags { Tag, has_tags, pack }
import ./values { Range, in_ranges }

// Matches the words whose bits under the mask equal the value.
pub data Pattern { value: u64, mask: u64 }

pub data Entry {
  // There's one for each column of an encoded key, and all of them have to match.
  patterns: List<Pattern>,

  // If this is none, the search ends as a miss. It's never none in a table that has a default.
  outcome: Int?,

  // The index of the rule whose share this entry is part of.
  rule: Size,
}

// Turns a key into the columns that the entries test. The fields come first, unchanged. If any
// spare bits are used they follow, 64 to a column, starting from the lowest bit.
pub type Encoder {
  widths: List<Width>,
  tags: List<Tag>,

  // This is the table's, and has no effect on encoding. It's kept here since any new field in
  // `Table` would break the programs that take one apart with a pattern.
  default_outcome: Int?,
} where every tag in tags { tag.field < widths.size }

// A spare bit, which is 1 exactly when the field's value is in one of the ranges.
pub data TagBit { field: Size, ranges: List<Range> }

pub type KeyError =
  | wrong_field_count(expected: Size, found: Size)
  | value_too_wide(field: Size, value: u64, width: Width)

KeyError is Shown {
  fn text(self) -> Text {
    match self {
      :wrong_field_count(expected, found) =>
        "the key has {found.with_noun("value")} for {expected.with_noun("field")}"
      :value_too_wide(field, value, width) =>
        "field {field} of the key: {value} doesn't fit in {width.with_noun("bit")}"
    }
  }
}

// What a matcher does: it returns the outcome of the first entry whose every column matches, or
// its default if there's no such entry.
pub spec fn outcome_by_entries(entries: [Entry], encoded: [u64], default_outcome: Int?) -> Int? {
  if entries.size == 0 { return default_outcome }
  if all_match(entries[0].patterns, encoded) {
    entries[0].outcome
  } else {
    outcome_by_entries(entries[1..], encoded, default_outcome)
  }
}

pub spec fn all_match(patterns: [Pattern], words: [u64]) -> Bool {
  words.size == patterns.size
    and every at in 0..words.size { (words[at] & patterns[at].mask) == patterns[at].value }
}

// There's a pattern for each column. No mask has a bit outside its column, and no value has one
// outside its mask.
pub spec fn patterns_fit(patterns: [Pattern], columns: [Width]) -> Bool {
  patterns.size == columns.size and every at in 0..columns.size { patterns[at].fits(columns[at]) }
}

spec fn Pattern.fits(self, width: Width) -> Bool { @mask < 1 << width and (@value & ~@mask) == 0 }

// The entry's mask has the bit for tag n.
pub spec fn Entry.tests_tag(self, n: Int, field_count: Int) -> Bool {
  0 <= n
    and 0 <= field_count + n / 64 < @patterns.size
    and has_bit(@patterns[field_count + n / 64].mask, n % 64)
}

// The columns are the fields, and then the tags, 64 to a column.
pub spec fn are_columns_for(columns: [Width], widths: [Width], tag_count: Int) -> Bool {
  columns.size == widths.size + tag_count.ceil_div(64)
    and columns[..widths.size] == widths
    and every word in 0..tag_count.ceil_div(64) {
      columns[widths.size + word] == min(tag_count - 64 * word, 64)
    }
}

// How to encode a key from an encoder's description. This fixes every bit of the result.
spec fn is_encoding_of(encoded: [u64], key: [u64], bits: [TagBit]) -> Bool {
  encoded.size == key.size + bits.size.ceil_div(64)
    and encoded[..key.size] == key
    and every word in 0..bits.size.ceil_div(64), bit in 0..64 {
      has_bit(encoded[key.size + word], bit)
        == (64 * word + bit < bits.size and bits[64 * word + bit].holds(key))
    }
}

spec fn TagBit.holds(self, key: [u64]) -> Bool {
  @field < key.size and in_ranges(@ranges, key[@field])
}

pub spec fn Encoder.column_count(self) -> Int { @widths.size + @tags.size.ceil_div(64) }

pub spec fn Encoder.encodes(self, key: [u64], encoded: [u64]) -> Bool {
  key_fits(key, @widths)
    and encoded.size >= key.size
    and encoded[..key.size] == key
    and are_tags_of(encoded[key.size..], @tags, key)
}

pub spec fn is_encoder_for(encoder: Encoder, widths: [Width], tags: [Tag]) -> Bool {
  identical(encoder.widths, widths) and identical(encoder.tags, tags)
}

pub fn Pattern.matches(self, word: u64) -> Bool { (word & @mask) == @value }

// Writes the pattern from its highest bit down, with a * for each bit that it ignores.
pub fn Pattern.to_bits(self, width: Width) -> Text {
  var text = ""
  for bit in reverse 0..width {
    text.add(if (@mask >> bit) & 1 == 0 { "*" } else { "{(@value >> bit) & 1}" })
  }

  text
}

// Tests a key that has been through the table's encoder.
pub fn Entry.matches(self, encoded: [u64]) -> Bool {
  require encoded.size == @patterns.size
  claim result == all_match(@patterns, encoded)

  encoded.size.all_below(column => @patterns[column].matches(encoded[column]))
}

pub fn encoder_for(
  take widths: List<Width>,
  take tags: List<Tag>,
  default_outcome: Int?,
) -> Encoder {
  proved require every tag in tags { tag.field < widths.size }
  claim is_encoder_for(result, old widths, old tags) and default_in(result) == default_outcome

  Encoder { widths, tags, default_outcome }
}

// This isn't a method, so that the package's users only find it on `Table`.
pub fn default_in(encoder: Encoder) -> Int? { encoder.default_outcome }

// Returns the size in bits of each column of an encoded key.
pub fn Encoder.column_widths(self) -> List<Width> {
  claim never panics
  claim are_columns_for(result, @widths, @tags.size)
  claim result.sum() == @widths.sum() + @tags.size

  @widths + List.filled_by(@tags.size.ceil_div(64), word => Width(min(@tags.size - 64 * word, 64)))
}

// Describes the spare bits that are used, in order, so that an encoder can be built elsewhere.
pub fn Encoder.tag_bits(self) -> List<TagBit> {
  claim never panics
  claim result.size == @tags.size
  claim every at, bit in result {
    bit.field == @tags[at].field and bit.ranges == @tags[at].set.ranges
  }

  @tags.map(tag => TagBit { field: tag.field, ranges: tag.set.ranges })
}

// Returns the words to look up for a key, which has one value for each field.
pub fn Encoder.encode(self, key: [u64]) -> List<u64> fails KeyError {
  claim never panics
  claim terminates
  claim succeeds == key_fits(key, @widths)
  claim if succeeds { @encodes(key, result) }

  // An encoder that's built from `tag_bits` and `column_widths` gives the same words.
  claim if succeeds {
    is_encoding_of(result, key, @tag_bits()) and key_fits(result, @column_widths())
  }

  if key.size != @widths.size { fail KeyError.wrong_field_count(@widths.size, key.size) }
  for field, value in key {
    width = @widths[field]
    if value > largest_value(width) { fail KeyError.value_too_wide(field, value, width) }
  }

  key + pack(@tags.size, tag => @tags[tag].is_set_for(key))
}

pub fn entries_for(rows: [Row], encoder: Encoder) -> List<Entry> {
  proved require are_valid(rows, encoder.widths.size, encoder.tags)
  claim result.size == rows.size and every at, row in rows { result[at].rule == row.rule }
  claim every entry in result { entry.patterns.size == encoder.column_count() }
  claim if encoder.default_outcome is not none {
    every entry in result { entry.outcome is not none }
  }

  claim every at, row in rows {
    if row.region.is_inside(whole_fields(encoder.widths)) {
      patterns_fit(result[at].patterns, encoder.column_widths())
    }
  }

  claim every key: List<u64>, encoded: List<u64> {
    if encoder.encodes(key, encoded) {
      outcome_by_entries(result, encoded, encoder.default_outcome)
        == (decide(rows, encoder.tags, key, none) else encoder.default_outcome)
    }
  }

  claim every at in 0..rows.size, key: List<u64>, encoded: List<u64> {
    if encoder.encodes(key, encoded) {
      outcome_by_entries(result.without(at), encoded, encoder.default_outcome)
        == (decide(rows.without(at), encoder.tags, key, none) else encoder.default_outcome)
    }
  }

  claim every at, row in rows {
    every tag in row.region.tags { result[at].tests_tag(tag, encoder.widths.size) }
  }

  entries = rows.map(row => entry_for(row, encoder))
  prove every key: List<u64>, encoded: List<u64> {
    if encoder.encodes(key, encoded) {
      outcome_by_entries(entries, encoded, encoder.default_outcome)
        == (decide(rows, encoder.tags, key, none) else encoder.default_outcome)
    }
  } by {
    same_outcome(entries, encoded, rows, encoder.tags, key, encoder.default_outcome)
  }

  prove every at in 0..rows.size, key: List<u64>, encoded: List<u64> {
    if encoder.encodes(key, encoded) {
      outcome_by_entries(entries.without(at), encoded, encoder.default_outcome)
        == (decide(rows.without(at), encoder.tags, key, none) else encoder.default_outcome)
    }
  } by {
    same_outcome(
      entries.without(at),
      encoded,
      rows.without(at),
      encoder.tags,
      key,
      encoder.default_outcome,
    )
  }

  entries
}

fn entry_for(row: Row, encoder: Encoder) -> Entry {
  proved require row.region.is_valid(encoder.widths.size, encoder.tags)
  claim result.outcome == (row.outcome else encoder.default_outcome) and result.rule == row.rule
  claim result.patterns.size == encoder.column_count()
  claim every tag in row.region.tags { result.tests_tag(tag, encoder.widths.size) }
  claim if row.region.is_inside(whole_fields(encoder.widths)) {
    patterns_fit(result.patterns, encoder.column_widths())
  }

  claim every key: List<u64>, encoded: List<u64> {
    if encoder.encodes(key, encoded) {
      all_match(result.patterns, encoded) == row.region.holds(encoder.tags, key)
    }
  }

  fields = field_patterns(row.region.prefixes, encoder.widths)
  tags = tag_patterns(row.region.tags, encoder.tags)
  prove if row.region.is_inside(whole_fields(encoder.widths)) {
    patterns_fit(fields, encoder.widths)
  }

  Entry {
    patterns: fields + tags,
    outcome: row.outcome else encoder.default_outcome,
    rule: row.rule,
  }
}

fn field_patterns(prefixes: [Prefix], widths: [Width]) -> List<Pattern> {
  require prefixes.size == widths.size
  claim result.size == widths.size
  claim every field, width in widths {
    if prefixes[field].high <= largest_value(width) { result[field].fits(width) }
  }

  claim every key: List<u64> {
    if key_fits(key, widths) { all_match(result, key) == is_within(prefixes, key) }
  }

  List.filled_by(widths.size, field => pattern_for(prefixes[field], widths[field]))
}

fn tag_patterns(wanted: [Size], tags: [Tag]) -> List<Pattern> {
  require wanted.all(tag => tag < tags.size)
  claim result.size == tags.size.ceil_div(64)
  claim every tag in wanted { has_bit(result[tag / 64].mask, tag % 64) }
  claim every word, pattern in result { pattern.fits(min(tags.size - 64 * word, 64)) }
  claim every key: List<u64>, words: List<u64> {
    if are_tags_of(words, tags, key) { all_match(result, words) == has_tags(tags, wanted, key) }
  }

  masks = pack(tags.size, tag => wanted.has(Size(tag)))
  patterns = masks.map(mask => Pattern { value: mask, mask })
  prove every key: List<u64>, words: List<u64> {
    if are_tags_of(words, tags, key) { all_match(patterns, words) == has_tags(tags, wanted, key) }
  } by {
    masks_test_tags(masks, wanted, words, tags, key)
  }

  patterns
}

fn pattern_for(prefix: Prefix, width: Width) -> Pattern {
  claim if prefix.high <= largest_value(width) { result.fits(width) }
  claim every value: u64 {
    if value <= largest_value(width) {
      ((value & result.mask) == result.value) == prefix.has(value)
    }
  }

  Pattern { value: prefix.low, mask: ~(prefix.low ^ prefix.high) & largest_value(width) }
}
