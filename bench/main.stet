// Compiles a made-up firewall, and prints the table's size and the time taken.
// Its arguments are the number of rules and the number of spare bits. After them, `trim` trims the
// table, `sort` reorders the rules so that few are hidden, and `default` makes outcome 0 the
// default.

import rangemask { compile, compile_trimmed }
import ../samples/firewall

fn main() -> u8 {
  args = Env.args().map(arg => "{arg}")
  [rule_count, spare_bits] = args.filter_map(arg => Size.of(try arg.to_int())) else {
    Log.line("usage: bench RULES SPARE_BITS [trim] [sort] [default]")
    return 2
  }

  var rules = firewall.rules(rule_count)
  if args.has("sort") { rules = firewall.narrowest_first(rules) }
  default_outcome: Int? = if args.has("default") { 0 } else { none }

  start = Clock.monotonic()
  compiled = if args.has("trim") {
    trimmed = compile_trimmed(firewall.widths, rules, spare_bits, default_outcome: default_outcome)
    Console.print("{trimmed.report.count(finding => finding.is_hidden())} rules are hidden")
    trimmed.table
  } else {
    compile(firewall.widths, rules, spare_bits, default_outcome: default_outcome)
  }

  taken = Clock.monotonic() - start
  plain = compiled.shares.sum(share => share.plain_entries else panic("five fields can't overflow"))
  Console.print("{compiled.entries.size} entries in place of {plain}, in {taken.ms()} ms")
  0
}
