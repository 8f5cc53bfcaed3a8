// What the matcher is given: entries, and keys that are encoded to be compared with them.

import ./prefixes { Prefix }
import ./rows { Row }
import ./rules { Width, largest_value }
import ./tags { Tag, pack }
import ./values { Range }

// Matches the words whose bits under the mask equal the value.
pub data Pattern { value: u64, mask: u64 }

pub data Entry {
  // There's one for each column of an encoded key, and all of them have to match.
  patterns: List<Pattern>,

  // If this is none, the search ends as if no entry had matched.
  outcome: Int?,

  // The index of the rule whose share this entry is part of.
  rule: Size,
}

// Turns a key into the columns that the entries test. The fields come first, unchanged. If any
// spare bits are used they follow, 64 to a column, starting from the lowest bit.
pub type Encoder { widths: List<Width>, tags: List<Tag> }

// A spare bit, which is 1 exactly when the field's value is in one of the ranges.
pub data TagBit { field: Size, ranges: List<Range> }

pub type KeyError =
  | wrong_field_count(expected: Size, found: Size)
  | value_too_wide(field: Size, value: u64, width: Width)

KeyError is Shown {
  fn text(self) -> Text {
    match self {
      :wrong_field_count(expected, found) =>
        "the key has {found.with_noun("value")} for {expected.with_noun("field")}"
      :value_too_wide(field, value, width) =>
        "field {field} of the key: {value} doesn't fit in {width.with_noun("bit")}"
    }
  }
}

pub fn Pattern.matches(self, word: u64) -> Bool { (word & @mask) == @value }

// Writes the pattern from its highest bit down, with a * for each bit that it ignores.
pub fn Pattern.to_bits(self, width: Width) -> Text {
  var text = ""
  for bit in reverse 0..width {
    text.add(if (@mask >> bit) & 1 == 0 { "*" } else { "{(@value >> bit) & 1}" })
  }

  text
}

// Tests a key that has been through the table's encoder.
pub fn Entry.matches(self, encoded: [u64]) -> Bool {
  require encoded.size == @patterns.size

  encoded.size.all_below(column => @patterns[column].matches(encoded[column]))
}

pub fn encoder_for(take widths: List<Width>, take tags: List<Tag>) -> Encoder {
  Encoder { widths, tags }
}

// Returns the size in bits of each column of an encoded key.
pub fn Encoder.column_widths(self) -> List<Width> {
  @widths + List.filled_by(@tags.size.ceil_div(64), word => Width(min(@tags.size - 64 * word, 64)))
}

// Describes the spare bits that are used, in order, so that an encoder can be built elsewhere.
pub fn Encoder.tag_bits(self) -> List<TagBit> {
  @tags.map(tag => TagBit { field: tag.field, ranges: tag.set.ranges })
}

// Returns the words to look up for a key, which has one value for each field.
pub fn Encoder.encode(self, key: [u64]) -> List<u64> fails KeyError {
  if key.size != @widths.size { fail KeyError.wrong_field_count(@widths.size, key.size) }
  for field, value in key {
    width = @widths[field]
    if value > largest_value(width) { fail KeyError.value_too_wide(field, value, width) }
  }

  key + pack(@tags.size, tag => @tags[tag].is_set_for(key))
}

pub fn entry_for(row: Row, encoder: Encoder) -> Entry {
  fields = List.filled_by(encoder.widths.size, field => {
    pattern_for(row.region.prefixes[field], encoder.widths[field])
  })

  tag_words = pack(encoder.tags.size, tag => row.region.tags.has(tag))
  patterns = fields + tag_words.map(word => Pattern { value: word, mask: word })
  Entry { patterns, outcome: row.outcome, rule: row.rule }
}

fn pattern_for(prefix: Prefix, width: Width) -> Pattern {
  Pattern { value: prefix.low, mask: ~(prefix.low ^ prefix.high) & largest_value(width) }
}
