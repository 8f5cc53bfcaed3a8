// Checks that a long list adds to the steps that trimming charges for other rules, and doesn't
// multiply them, so that `max_steps` doesn't refuse rules that are quick to trim.

import rangemask { TooManySteps, compile_trimmed, exactly }
import ../samples/conditions { evenly_spaced }
import ../samples/lists { Part, all_but_ssh, long_lists, numbered_hosts, to_destinations, widths }

const count = 3000

// Together, the rules may be charged this many times what they are apart.
const markup_limit = 4

fn trims_within(max_steps: Size, part: Part) -> Bool {
  _ = compile_trimmed(widths, part.rules, max_steps: max_steps) catch TooManySteps(_) {
    return false
  }

  true
}

// Returns enough steps to trim the rules by themselves, and less than twice what they need.
fn steps_for(part: Part) -> Size {
  var steps: Size = 1_000_000
  while not trims_within(steps, part) { steps *= 2 }
  steps
}

fn main() -> u8 {
  addresses = evenly_spaced(count, 1_000_003, 1001)
  ranges = evenly_spaced(count, 1_000_003, 1001, size: 100)
  all_others = [
    to_destinations(addresses, 1),
    numbered_hosts("services", count, exactly(443), host => host % 4),
    numbered_hosts("hosts with a closed port", count, all_but_ssh, host => host % 4),
  ]

  steps_for_others = all_others.map(others => steps_for(others))
  var code: u8 = 0
  for list in long_lists(addresses, ranges, addresses, -1, port_of_exclusions: exactly(80)) {
    steps_for_list = steps_for(list)
    for at, others in all_others {
      limit = markup_limit * (steps_for_list + steps_for_others[at])
      for both in [list.before(others), others.before(list)] {
        if not trims_within(limit, both) {
          Console.print("{both.name}: over {limit} steps")
          code = 1
        }
      }
    }
  }

  code
}
