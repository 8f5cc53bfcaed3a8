// Compiles a small firewall, prints its table, and looks up a few packets.

import rangemask { Rule, Table, anything, between, compile, exactly }

const tcp: u64 = 6
const udp: u64 = 17

// A rule's outcome is an index into this list.
const actions: List<Text> = ["allow", "log", "drop"]

fn action_name(outcome: Int?) -> Text { actions[outcome else return "no match"] }

fn print_table(firewall: Table) {
  widths = firewall.encoder.column_widths()
  for entry in firewall.entries {
    columns = List.filled_by(widths.size, at => entry.patterns[at].to_bits(widths[at]))
    Console.print("{columns.join(" ")}  rule {entry.rule}: {action_name(entry.outcome)}")
  }

  for index, share in firewall.shares {
    plain = share.plain_entries else panic("two small fields can't overflow")
    taken = share.entries.with_noun("entry", "entries")
    Console.print(
      "rule {index} takes {taken} ({share.blocking_entries} blocking) in place of {plain}"
    )
  }
}

fn main() {
  // The fields are a protocol of 8 bits and a port of 16.
  rules = [
    Rule { conditions: [exactly(tcp), between(1024, 65_535).except(8080, 8080)], outcome: 0 },
    Rule { conditions: [exactly(udp), between(5001, 5999)], outcome: 0 },
    Rule { conditions: [anything(), between(8064, 8094)], outcome: 1 },
    Rule { conditions: [exactly(tcp), anything().except(22, 22)], outcome: 2 },
  ]

  firewall = compile([8, 16], rules, spare_bits: 1)
  print_table(firewall)
  for port in [u64(22), 80, 8080, 8081] {
    Console.print("TCP port {port}: {action_name(firewall.lookup([tcp, port]))}")
  }
}
