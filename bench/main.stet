// Compiles made-up rules, and prints the table's size and the time taken. README.md's tables of
// figures come from this.
//
// Its arguments are the number of rules and the number of spare bits. The rules are a firewall,
// unless `even=N` or `scattered=N` asks for rules between groups of N addresses. `trim` trims the
// table, `sort` reorders a firewall so that few rules are hidden, and `default` makes outcome 0 the
// default.

import rangemask { Rule, Width, compile, compile_trimmed }
import ../samples/firewall
import ../samples/groups

fn size_after(prefix: Str, args: [Text]) -> Size? {
  args.filter_map(arg => Size.of(try (try arg.strip_prefix(prefix)).to_int())).first()
}

fn widths_and_rules(count: Size, args: [Text]) -> (List<Width>, List<Rule>) {
  if size_after("even=", args) is some(size) { return (groups.widths, groups.pairs(count, size)) }
  if size_after("scattered=", args) is some(size) {
    return (groups.widths, groups.scattered_pairs(count, size))
  }

  rules = firewall.rules(count)
  (firewall.widths, if args.has("sort") { firewall.narrowest_first(rules) } else { rules })
}

fn main() -> u8 {
  args = Env.args().map(arg => "{arg}")
  [rule_count, spare_bits] = args.filter_map(arg => Size.of(try arg.to_int())) else {
    Log.line("usage: bench RULES SPARE_BITS [even=N | scattered=N | sort] [trim] [default]")
    return 2
  }

  (widths, rules) = widths_and_rules(rule_count, args)
  default_outcome: Int? = if args.has("default") { 0 } else { none }

  start = Clock.monotonic()
  compiled = if args.has("trim") {
    trimmed = compile_trimmed(widths, rules, spare_bits, default_outcome: default_outcome)
    Console.print("{trimmed.report.count(finding => finding.is_hidden())} rules are hidden")
    trimmed.table
  } else {
    compile(widths, rules, spare_bits, default_outcome: default_outcome)
  }

  taken = Clock.monotonic() - start
  plain = compiled.shares.sum(share => share.plain_entries else panic("no rule here is that large"))
  Console.print("{compiled.entries.size} entries in place of {plain}, in {taken.ms()} ms")
  0
}
