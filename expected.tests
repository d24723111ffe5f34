import ./tests/helpers { sequences }

fn expecting(text: Str, wildcards: Wildcards = Wildcards {}) -> Expected {
  var printed = List<Line>()
  for at, line in text.lines() {
    printed.push(Line {
      number: at + 1,
      kind: :output,
      program: "sh",
      depth: 0,
      margin: "",
      prompt: "",
      text: line,
      ending: "\n",
    })
  }

  parse(printed, wildcards)
}

test "wildcards are parsed" {
  expect expecting("a...\n  ...\ntook [..]s, [..]\n\n").lines
    == [:exact("a..."), :any_lines, :wild("took ", ["s, "], "")]
}

test "a wildcard in a line stays in its line" {
  expect expecting("took [..]s").matches(each("took 12s", "took s", "took 1s 2s"))
  expect not expecting("took [..]s").matches(each("took 1\n2s", "took 12s!", " took 1s", ""))
  expect not expecting("ab[..]ba").matches("aba")
}

test "a wildcard for lines takes any number of them" {
  expect expecting("a\n...\nz").matches(each("a\nz", "a\nb\nc\nz\n", "a\nz\nz"))
  expect not expecting("a\n...\nz").matches(each("a", "z", "a\nz\nb", "b\na\nz"))
  expect not expecting("a\n...\na").matches("a")
}

test "line endings and blank lines at the end don't count, but other whitespace does" {
  expect expecting("a\nb\n\n").matches(each("a\r\nb\r\n", "a\nb", "a\nb\n \n\n\n"))
  expect not expecting("a\nb").matches(each("a \nb", "a\n\nb", "\na\nb", "a\n b"))
}

test "the markers can be changed or turned off" {
  doctest = Wildcards { any_text: "..." }
  expect expecting("<at 0x...>\n...", doctest).matches("<at 0x7f>\na\nb")

  literal = Wildcards { any_text: none, any_lines: none }
  expect expecting("v[..]\n...", literal).matches("v[..]\n...")
  expect not expecting("v[..]\n...", literal).matches(each("v[1]\n...", "v[..]\na"))
}

test "a mismatch says where it is" {
  expect expecting("a\nb").mismatch("a\nc") == :differs(2, 2)
  expect expecting("a\nb").mismatch("a\n\n") == :missing(2)
  expect expecting("a").mismatch(each("a\nb", "a\nb\nc", "a\n\nc")) == :extra(2)
  expect expecting("a\n...").mismatch("b") == :differs(1, 1)
  expect expecting("...\nb\nc\n...").mismatch("a\na\nb\nx\ny") == :differs(3, 4)
  expect expecting("...\nb\n...").mismatch("a\nc") == :missing(2)
  expect expecting("...\nz").mismatch("a\nb\nc") == :differs(2, 3)
}

test "a mismatch's line counts all the lines and wildcards before it" {
  expect expecting("a\nb\n...\nc\n...\nd\ne").mismatch("a\nb\nc\nd\nx") == :differs(7, 5)
  expect expecting("a\nb\n...\nc\n...").mismatch("a\nb\nx") == :missing(4)
}

test "of the places where the most lines match, the first is reported" {
  expect expecting("...\nb\nc\n...").mismatch("b\nx\nb\ny") == :differs(3, 2)
  expect expecting("...\na\nb\nc\n...").mismatch("a\nx\na\nb\nx\na\nb\nx") == :differs(4, 5)
}

test "each mismatch has its own message" {
  expect "{Mismatch.differs(7, 2)}" == "line 2 of the output doesn't match line 7 of the transcript"
  expect "{Mismatch.missing(7)}" == "the output has nothing for line 7 of the transcript"
  expect "{Mismatch.extra(2)}" == "the output from line 2 on isn't in the transcript"
}

// The model tries every amount that each wildcard could take.
fn model_line(wanted: [u8], line: [u8]) -> Bool {
  if wanted.strip_prefix("[..]") is some(rest) {
    return model_line(rest, line) or (line.size > 0 and model_line(wanted, line[1..]))
  }

  if wanted.is_empty() or line.is_empty() { return wanted == line }
  wanted[0] == line[0] and model_line(wanted[1..], line[1..])
}

// Past its end, the fresh output has as many empty lines as it needs.
fn model(wanted: [Str], fresh: [Str]) -> Bool {
  if wanted.all(line => line == "") { return fresh.all(line => line == "") }
  if wanted[0] == "..." {
    return model(wanted[1..], fresh) or (fresh.size > 0 and model(wanted, fresh[1..]))
  }

  if fresh.is_empty() {
    return model_line(wanted[0], "") and model(wanted[1..], fresh)
  }

  model_line(wanted[0], fresh[0]) and model(wanted[1..], fresh[1..])
}

test "every small line agrees with the model" {
  lines = sequences(["a", "é"], 5).map(pieces => pieces.join(""))
  for shown in sequences(["a", "é", "[..]"], 6) {
    wanted = shown.join("")
    parsed = parse_line(wanted, Wildcards {})
    for line in lines { expect parsed.accepts(line) == model_line(wanted, line) }
  }
}

test "every small output agrees with the model" {
  outputs = sequences(["a\n", "b\n", "\n"], 4).map(pieces => pieces.join(""))
  for shown in sequences(["a\n", "b\n", "\n", "[..]\n", "...\n"], 5) {
    wanted = shown.join("")
    parsed = expecting(wanted)
    wanted_lines = wanted.lines()
    for fresh in outputs {
      expect parsed.matches(fresh) == model(wanted_lines, fresh.lines())
    }
  }
}

// The model counts the lines that match at every place. `wanted` is what comes after a lone "...".
fn model_mismatch(wanted: [Str], fresh: [Str]) -> Mismatch {
  var end = fresh.size, counts = List<Int>()
  while end > 0 and fresh[end - 1] == "" { end -= 1 }
  for at in 0..=fresh.size {
    var count = 0
    while wanted.get(count) is some(line)
        and fresh.get(at + count) is some(text)
        and model_line(line, text) {
      count += 1
    }

    counts.push(count)
  }

  // A place from which the lines would end the output wins a tie.
  most = counts.max() else panic("there's always a place")
  ending = max(end - wanted.size, 0)
  from = if counts[ending..].has(most) { ending } else { 0 }
  at = from + (counts[from..].find(most) else panic("some place has the most"))
  if most == wanted.size { return :extra(at + most + 1) }
  if at + most < end { :differs(most + 2, at + most + 1) } else { :missing(most + 2) }
}

test "every small mismatch after the last wildcard agrees with the model" {
  outputs = sequences(["a\n", "b\n", "\n"], 6).map(pieces => pieces.join(""))
  for shown in sequences(["a\n", "b\n", "\n", "[..]\n"], 3) {
    wanted = shown.join("")
    parsed = expecting("...\n{wanted}")
    wanted_lines = wanted.trim_end().lines()
    for fresh in outputs {
      mismatch = parsed.mismatch(fresh) else continue
      expect mismatch == model_mismatch(wanted_lines, fresh.lines())
    }
  }
}

test "a mismatch names the one line that changed, however much output comes around it" {
  shown = each("a\nb\nc", "...\na\nb\nc", "...\na\nb\nc\n...", "...\nfirst\n...\na\nb\nc")
  before = if shown.starts_with("...") { "first\n" + "noise\n".repeat(each(0..3)) } else { "" }
  after = "more\n".repeat(each(0..5))
  changed = each("b", "c")

  fresh = before + "a\nb\nc\n".replace(changed, "new") + after
  expect expecting(shown).mismatch(fresh) is some(:differs(transcript_line, fresh_line))
    and shown.lines()[transcript_line - 1] == changed
    and fresh.lines()[fresh_line - 1] == "new"

  if not after.is_empty() and not shown.ends_with("...") {
    expect expecting(shown).mismatch("{before}a\nb\nc\n{after}") == :extra(before.count("\n") + 4)
  }
}
