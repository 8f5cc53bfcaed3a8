import ./fixtures { set_between }
import ./rows { Region }

// Tag n is set for the values from n up.
fn encoder_with(tag_count: Size) -> Encoder {
  tags = List.filled_by(tag_count, n => { Tag { field: 0, set: set_between(u64(n), 255) } })

  encoder_for([8], tags, none)
}

test "tags follow the fields, 64 to a column" {
  expect encoder_with(0).column_widths() == [8]
  expect encoder_with(64).column_widths() == [8, 64]
  expect encoder_with(67).column_widths() == [8, 64, 3]
  expect encoder_with(67).encode([2]) == [2, 0b111, 0]
  expect encoder_with(67).encode([65]) == [65, u64.max_value(), 0b011]
}

test "an entry tests only its own tags" {
  encoder = encoder_with(67)
  region = Region { prefixes: [Prefix { low: 0, high: 127 }], tags: [3, 65] }
  entry = entry_for(Row { region, outcome: 1, rule: 0 }, encoder)
  expect entry.patterns.map(pattern => pattern.mask) == [0x80, 0b1000, 0b010]

  value = each(u64(0), 64, 65, 127, 128)
  expect entry.matches(encoder.encode([value])) == (65 <= value <= 127)
}
