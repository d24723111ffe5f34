// Comparing fresh output with a transcript's: first output by itself, then an exchange's, and then
// output that has comments.
import random
import ./transcript { Program, Splitter }
import ./tests/helpers {
  checked_split, commands, commented_shell, comments_between, comments_within, one_of, psql,
  sequences, shell,
}

fn expecting(text: Str, wildcards: Wildcards = Wildcards {}) -> Expected {
  var printed = List<Line>()
  for at, line in text.lines() {
    printed.push(Line {
      number: at + 1,
      kind: :output,
      program: "sh",
      depth: 0,
      margin: "",
      prompt: "",
      text: line,
      ending: "\n",
    })
  }

  parse(printed, wildcards)
}

test "wildcards are parsed" {
  expect expecting("a...\n  ...\ntook [..]s, [..]\n\n").lines
    == [:exact("a..."), :any_lines, :wild("took ", ["s, "], "")]
}

test "a wildcard in a line stays in its line" {
  expect expecting("took [..]s").matches(each("took 12s", "took s", "took 1s 2s"))
  expect not expecting("took [..]s").matches(each("took 1\n2s", "took 12s!", " took 1s", ""))
  expect not expecting("ab[..]ba").matches("aba")
}

test "a wildcard for lines takes any number of them" {
  expect expecting("a\n...\nz").matches(each("a\nz", "a\nb\nc\nz\n", "a\nz\nz"))
  expect not expecting("a\n...\nz").matches(each("a", "z", "a\nz\nb", "b\na\nz"))
  expect not expecting("a\n...\na").matches("a")
}

test "line endings and blank lines at the end don't count, but other whitespace does" {
  expect expecting("a\nb\n\n").matches(each("a\r\nb\r\n", "a\nb", "a\nb\n \n\n\n"))
  expect not expecting("a\nb").matches(each("a \nb", "a\n\nb", "\na\nb", "a\n b"))
}

test "the markers can be changed or turned off" {
  doctest = Wildcards { any_text: "..." }
  expect expecting("<at 0x...>\n...", doctest).matches("<at 0x7f>\na\nb")

  literal = Wildcards { any_text: none, any_lines: none }
  expect expecting("v[..]\n...", literal).matches("v[..]\n...")
  expect not expecting("v[..]\n...", literal).matches(each("v[1]\n...", "v[..]\na"))
}

test "a mismatch says where it is" {
  expect expecting("a\nb").mismatch("a\nc") == :differs(2, 2)
  expect expecting("a\nb").mismatch("a\n\n") == :missing(2)
  expect expecting("a").mismatch(each("a\nb", "a\nb\nc", "a\n\nc")) == :extra(2)
  expect expecting("a\n...").mismatch("b") == :differs(1, 1)
  expect expecting("...\nb\nc\n...").mismatch("a\na\nb\nx\ny") == :differs(3, 4)
  expect expecting("...\nb\n...").mismatch("a\nc") == :missing(2)
  expect expecting("...\nz").mismatch("a\nb\nc") == :differs(2, 3)
}

test "a mismatch's line counts all the lines and wildcards before it" {
  expect expecting("a\nb\n...\nc\n...\nd\ne").mismatch("a\nb\nc\nd\nx") == :differs(7, 5)
  expect expecting("a\nb\n...\nc\n...").mismatch("a\nb\nx") == :missing(4)
}

test "of the places where the most lines match, the first is reported" {
  expect expecting("...\nb\nc\n...").mismatch("b\nx\nb\ny") == :differs(3, 2)
  expect expecting("...\na\nb\nc\n...").mismatch("a\nx\na\nb\nx\na\nb\nx") == :differs(4, 5)
}

test "each mismatch has its own message" {
  expect "{Mismatch.differs(7, 2)}" == "line 2 of the output doesn't match line 7 of the transcript"
  expect "{Mismatch.missing(7)}" == "the output has nothing for line 7 of the transcript"
  expect "{Mismatch.extra(2)}" == "the output from line 2 on isn't in the transcript"
}

// The model tries every amount that each wildcard could take.
fn model_line(wanted: [u8], line: [u8]) -> Bool {
  if wanted.strip_prefix("[..]") is some(rest) {
    return model_line(rest, line) or (line.size > 0 and model_line(wanted, line[1..]))
  }

  if wanted.is_empty() or line.is_empty() { return wanted == line }
  wanted[0] == line[0] and model_line(wanted[1..], line[1..])
}

// Past its end, the fresh output has as many empty lines as it needs.
fn model(wanted: [Str], fresh: [Str]) -> Bool {
  if wanted.all(line => line == "") { return fresh.all(line => line == "") }
  if wanted[0] == "..." {
    return model(wanted[1..], fresh) or (fresh.size > 0 and model(wanted, fresh[1..]))
  }

  if fresh.is_empty() {
    return model_line(wanted[0], "") and model(wanted[1..], fresh)
  }

  model_line(wanted[0], fresh[0]) and model(wanted[1..], fresh[1..])
}

test "every small line agrees with the model" {
  lines = sequences(["a", "é"], 5).map(pieces => pieces.join(""))
  for shown in sequences(["a", "é", "[..]"], 6) {
    wanted = shown.join("")
    parsed = parse_line(wanted, Wildcards {})
    for line in lines { expect parsed.accepts(line) == model_line(wanted, line) }
  }
}

test "every small output agrees with the model" {
  outputs = sequences(["a\n", "b\n", "\n"], 4).map(pieces => pieces.join(""))
  for shown in sequences(["a\n", "b\n", "\n", "[..]\n", "...\n"], 5) {
    wanted = shown.join("")
    parsed = expecting(wanted)
    wanted_lines = wanted.lines()
    for fresh in outputs {
      expect parsed.matches(fresh) == model(wanted_lines, fresh.lines())
    }
  }
}

// The model counts the lines that match at every place. `wanted` is what comes after a lone "...".
fn model_mismatch(wanted: [Str], fresh: [Str]) -> Mismatch {
  var end = fresh.size, counts = List<Int>()
  while end > 0 and fresh[end - 1] == "" { end -= 1 }
  for at in 0..=fresh.size {
    var count = 0
    while wanted.get(count) is some(line)
        and fresh.get(at + count) is some(text)
        and model_line(line, text) {
      count += 1
    }

    counts.push(count)
  }

  // A place from which the lines would end the output wins a tie.
  most = counts.max() else panic("there's always a place")
  ending = max(end - wanted.size, 0)
  from = if counts[ending..].has(most) { ending } else { 0 }
  at = from + (counts[from..].find(most) else panic("some place has the most"))
  if most == wanted.size { return :extra(at + most + 1) }
  if at + most < end { :differs(most + 2, at + most + 1) } else { :missing(most + 2) }
}

test "every small mismatch after the last wildcard agrees with the model" {
  outputs = sequences(["a\n", "b\n", "\n"], 6).map(pieces => pieces.join(""))
  for shown in sequences(["a\n", "b\n", "\n", "[..]\n"], 3) {
    wanted = shown.join("")
    parsed = expecting("...\n{wanted}")
    wanted_lines = wanted.trim_end().lines()
    for fresh in outputs {
      mismatch = parsed.mismatch(fresh) else continue
      expect mismatch == model_mismatch(wanted_lines, fresh.lines())
    }
  }
}

test "a mismatch names the one line that changed, however much output comes around it" {
  shown = each("a\nb\nc", "...\na\nb\nc", "...\na\nb\nc\n...", "...\nfirst\n...\na\nb\nc")
  before = if shown.starts_with("...") { "first\n" + "noise\n".repeat(each(0..3)) } else { "" }
  after = "more\n".repeat(each(0..5))
  changed = each("b", "c")

  fresh = before + "a\nb\nc\n".replace(changed, "new") + after
  expect expecting(shown).mismatch(fresh) is some(:differs(transcript_line, fresh_line))
    and shown.lines()[transcript_line - 1] == changed
    and fresh.lines()[fresh_line - 1] == "new"

  if not after.is_empty() and not shown.ends_with("...") {
    expect expecting(shown).mismatch("{before}a\nb\nc\n{after}") == :extra(before.count("\n") + 4)
  }
}

test "fresh output is compared with an exchange's, by the transcript's line numbers" {
  splitter = Splitter([shell()])
  session = splitter.split("  $ cd\n  $ make \\\n  > all\n  ...\n  done in [..]s\n\n  $ ls")
  wanted = session.exchanges()[1].expected()
  expect wanted.matches("cc a.c\ndone in 3s\n")
  expect wanted.mismatch("cc a.c\nfailed\n") == :differs(5, 2)
  expect session.exchanges()[0].expected().mismatch("no such folder") == :extra(1)
}

test "fresh output needn't have the blank lines that would end it" {
  text = "$ git log\nInitial commit\n\n...\n$ echo $EDITOR\n[..]\n$ make\n[..]\ndone\n"
  splitter = Splitter([commented_shell()])
  session = splitter.split(text)
  expect session.rebuild() == text

  [log, echo, make] = session.exchanges().map(exchange => exchange.expected()) else {
    panic("there are three commands")
  }

  expect log.matches("Initial commit" + each("", "\n", "\n\n", "\n \n"))
  expect log.mismatch("Initial commit\nx") == :differs(3, 2)
  expect echo.matches(each("", "\n"))
  expect not make.matches("done")
}

test "after the last wildcard, a mismatch names the line that changed" {
  splitter = Splitter([commented_shell()])
  wanted = splitter.split("$ make test\n...\n12 passed\ndone\n").exchanges()[0].expected()
  expect wanted.mismatch("cc a.c\n12 passed\nFAILED\nsee log") == :differs(4, 3)
  expect wanted.mismatch("cc a.c\n12 passed\ndone\nwarning: old") == :extra(4)
  expect wanted.mismatch("cc a.c\n11 passed\ndone") == :differs(3, 2)
  expect wanted.mismatch("12 passed\nx\n12 passed\nFAILED") == :differs(4, 4)
}

test "a mismatch isn't reported among lines that came before the wildcard" {
  splitter = Splitter([commented_shell()])
  session = checked_split(splitter, "$ make test\nok 1\n...\nok [..]\ndone\n")
  expect session.exchanges()[0].expected().mismatch("ok 1\ncc a.c\nFAILED\nsee log")
    == :differs(4, 3)
}

test "an exchange's output is parsed with the caller's wildcards" {
  splitter = Splitter([shell()])
  session = splitter.split("$ run\nv* [..]\n...\n<snip>\n")
  wanted = session.exchanges()[0].expected(Wildcards { any_text: "*", any_lines: "<snip>" })
  expect wanted.matches("v1 [..]\n...\na\nb\n")
  expect not wanted.matches(each("v* a\n...\n<snip>\n", "v* [..]\na\n<snip>\n"))
}

fn matches_itself(output: Str) -> Bool {
  splitter = Splitter([shell()]) catch _ { panic("the shell is well described") }
  text = "$ run\n{output}"
  session = splitter.split(text)
  exchanges = session.exchanges()
  wanted = exchanges[0].expected()

  // Output that has a prompt in it is only partly this command's.
  is_whole = exchanges.size == 1 and exchanges[0].command() == "run"
  wanted.matches(exchanges[0].output()) and (not is_whole or wanted.matches(output))
}

test "any output matches itself" (output: Text) { expect matches_itself(output) }

test "output with a byte order mark, a stray CR or a wildcard matches itself" {
  expect matches_itself(each("\u{feff}a\n", "OK\r\r\n", "50%\r", "[[..]..]\n...\n"))
}

// Compares fresh output with that of the first command.
fn mismatch_of(text: Str, fresh: Str, outermost: Program = commented_shell()) -> Mismatch? {
  Splitter([outermost, psql()]).split(text).exchanges()[0].expected().mismatch(fresh)
}

test "comments between commands are only expected if there's no marker" {
  text = each(comments_between, "\u{feff}" + comments_between.replace("\n", "\r\n"))
  expect mismatch_of(text, "ok 3") is none
  expect mismatch_of(comments_between, "ok 3", shell()) == :missing(4)
}

test "a mismatch's line number counts comments" {
  expect mismatch_of(comments_within, "up\nfailed") == :differs(6, 2)
  expect mismatch_of("$ a\n# b\n...\n# c\nd\n...", "e") == :missing(5)
}

const marked_output = """
  $ cat conf
  # made on [..]
  port: 80
  # the host
  host: a

  """

test "fresh output may have all of the comments among its lines, or none" {
  expect checked_split(Splitter([commented_shell()]), marked_output)
      .exchanges()
      .map(exchange => exchange.output())
    == ["port: 80\nhost: a\n"]
  expect mismatch_of(marked_output, "port: 80\nhost: a") is none
  expect mismatch_of(marked_output, "# made on Monday\nport: 80\n# the host\nhost: a") is none
  expect mismatch_of(marked_output, "port: 80\nhost: b") == :differs(5, 2)
  expect mismatch_of(marked_output, "# made on Monday\nport: 80\nhost: a") == :differs(3, 1)
}

const remarked = """
  $ cat conf
  # made
  port: 80
  # end

  # Now run it
  $ ./shop

  """

test "output with the marker passes, though a comment comes after it" {
  expect commands(commented_shell(), remarked) == ["cat conf", "./shop"]
  expect mismatch_of(remarked, each("port: 80", "# made\nport: 80", "# made\nport: 80\n# end"))
    is none
  expect mismatch_of(remarked, "# made\nport: 80\n# end\n\n# Now run it\n") is none

  query = "db=# select 1 a;\n a\n---\n 1\n(1 row)\n\n-- Now leave\n"
  expect mismatch_of(query, " a\n---\n 1\n(1 row)\n") is none
}

test "it can't stop before the last line of output, or skip a comment" {
  expect mismatch_of(remarked, "port: 80\n# end") == :extra(2)
  expect mismatch_of(
    remarked,
    each("# made", "# made\nport: 81\n# end", "# made\nport: 80\n\n# Now run it"),
  ) == :differs(3, 1)
}

test "only the comments below the command's last line are put back, with their indentation" {
  text = "$ a \\\n# b\n  c\n  # d\n\n# e\n\n"
  expect mismatch_of(text, each("", "  # d", "  # d\n\n# e\n")) is none
  expect mismatch_of(text, each("# b\n  # d\n\n# e", "# d\n\n# e", "# b")) == :extra(1)
}

test "a comment that's put back has the caller's wildcards, which may take whole lines" {
  splitter = Splitter([commented_shell()])
  session = splitter.split("$ a\n# at *\n# snip\nb")
  wanted = session.exchanges()[0].expected(Wildcards { any_text: "*", any_lines: "# snip" })
  expect wanted.lines == [:exact("b")]
  expect wanted.matches(each("b", "# at 1\nb", "# at 1\nx\ny\nb")) and not wanted.matches("x\nb")
}

fn mismatch_below(lines: [Text], fresh: Str, has_markers: Bool) -> Mismatch? {
  mismatch_of(
    "$ run\n" + lines.join(""),
    fresh,
    if has_markers { commented_shell() } else { shell() },
  )
}

fn any_lines(edit rng: random.Rng, choices: [Text]) -> List<Text> {
  var lines = List<Text>()
  for _ in 0..rng.below(5) { lines.push("{one_of(edit rng, choices)}\n") }
  lines
}

test "what a command printed passes, whatever remarks come after it" (seed: u64) {
  var rng = random.new(seed), shown = List<Text>(), printed = ""
  for _ in 0..rng.below(7) {
    line = one_of(edit rng, ["a\n", "\n", "#a\n", " # b\n"])
    printed.add(line)
    shown.push(one_of(edit rng, [line, line, line, line.replace("a", "[..]"), "...\n"]))
  }

  remarks = any_lines(edit rng, ["", "#a", "# Now [..]"])
  expect mismatch_below(shown + remarks, printed, has_markers: true) is none
}

test "blank lines at the end of fresh output never decide whether it passes" (seed: u64) {
  var rng = random.new(seed), shown = List<Text>(), printed = ""
  for _ in 0..rng.below(7) {
    line = one_of(edit rng, ["a", "#a", "", " ", "\t "])
    printed.add("{line}\n")
    shown.push(one_of(edit rng, [line, line, line.replace(" ", "[..] [..]"), "[..]", "..."]) + "\n")
  }

  below = shown + any_lines(edit rng, ["", "# Now"])
  ending = any_lines(edit rng, ["", " ", "\t ", "\r"]).join("")
  trimmed = printed.trim_end()
  expect mismatch_below(below, each(trimmed, "{trimmed}\n{ending}"), has_markers: true) is none

  other = any_lines(edit rng, ["a", "#a", " "]).join("").trim_end()
  passes = mismatch_below(below, other, has_markers: true) is none
  expect passes == (mismatch_below(below, "{other}\n{ending}", has_markers: true) is none)
}

// Whether the fresh output matches with the comments put back, up to a place where it may stop.
fn matches_with_comments(below: [Text], fresh: Str) -> Bool {
  for end in reverse 0..=below.size {
    if mismatch_below(below[..end], fresh, has_markers: false) is none { return true }
    if end > 0 and not (below[end - 1].is_blank() or below[end - 1].starts_with("#")) { break }
  }

  false
}

test "fresh output is compared without the comments, unless it matches with them" (seed: u64) {
  var rng = random.new(seed)
  for _ in 0..30 {
    below = any_lines(edit rng, ["a", "", "...", "[..]", "#a", "#[..]"])
    fresh = any_lines(edit rng, ["a", "b", "", "#a"]).join("")

    // The numbers that the lines have when the comments are there, from the command's on.
    var numbers: List<Int> = [1]
    for at, line in below {
      if not line.starts_with("#") { numbers.push(at + 2) }
    }

    without =
      mismatch_below(below.filter(line => not line.starts_with("#")), fresh, has_markers: false)
    wanted: Mismatch? = match without {
      _ if matches_with_comments(below, fresh) => none
      some(:differs(number, fresh_line)) => :differs(numbers[number - 1], fresh_line)
      some(:missing(number)) => :missing(numbers[number - 1])
      else => without
    }

    expect mismatch_below(below, fresh, has_markers: true) == wanted
  }
}
