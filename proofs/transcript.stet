// Why all of an exchange's command comes before its output.

part of transcript

proof fn typing_comes_first(all: [Line], start: Int) {
  require every at, line in all {
    if at < start { line.kind is not :output } else { not line.is_typed() }
  }

  claim all.filter(line => line.is_typed()) + all.filter(line => line.kind is :output)
    == all.filter(line => line.kind is not :comment)
  claim if all.size <= start { all.filter(line => line.kind is :output).is_empty() }

  if all.size > 0 { typing_comes_first(all[..all.size - 1], start) }
}

// Going back from a line of the command, there are only comments and more of its lines.
proof fn output_is_last(exchange: Exchange, typed: Int) {
  require 0 <= typed < exchange.lines.size, exchange.lines[typed].is_typed()
  decreases typed
  claim every at in 0..typed { exchange.lines[at].kind is not :output }

  spec before = exchange.lines[..typed].find_last_where(line => line.kind is not :comment)
  if before is some(at) { output_is_last(exchange, at) }
}
