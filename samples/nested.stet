// Eight rules whose table would fill memory.

import rangemask { Rule, Width, between }
import ./conditions { rule }

pub const widths: List<Width> = List.filled(8, 64)

// Each rule's holes cut through all of the later rules, so the table grows exponentially.
pub fn rules() -> List<Rule> {
  List.filled_by(8, n => {
    margin = u64(8 - n) * 1001
    rule(List.filled(8, between(margin, u64.max_value() - margin)), n)
  })
}
