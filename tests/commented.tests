// Adds comments to random transcripts. What's right is known from what was printed, or is worked
// out by a splitter that has no marker.
import random
import transcript { Exchange, Line, Mismatch, Program, Splitter }
import ./helpers { one_of }

fn programs(has_markers: Bool) -> List<Program> {
  [
    Program {
      name: "shell",
      prompts: ["$ "],
      continuations: ["> "],
      line_joiner: '\\',
      started_by: ["sh"],
      starts_itself: true,
      ended_by: ["exit"],
      comment_marker: if has_markers { "#" } else { none },
    },
    Program {
      name: "node",
      prompts: ["> "],
      continuations: ["+ "],
      started_by: ["node"],
      ended_by: ["exit"],
      comment_marker: if has_markers { "//" } else { none },
    },
  ]
}

const words: List<Text> = ["", "sh", "node", "exit", "\\", "a # b", "[..]", "..."]

// Whether the next line is a continuation only because of its prompt. A comment would end that.
fn needs_prompt(line: Line, next: Line) -> Bool {
  next.kind is :continuation and not (line.program == "shell" and line.text.ends_with("\\"))
}

fn summary(exchange: Exchange) -> (Text, Int, Text, Text) {
  (exchange.program(), exchange.depth(), exchange.command(), exchange.output())
}

test "comments change no command, output, program or depth" (seed: u64) {
  var rng = random.new(seed), plain = "$ a\n"
  for _ in 0..40 {
    plain.add("{one_of(edit rng, ["", "", "$ ", "> ", "+ "])}{one_of(edit rng, words)}\n")
  }

  unmarked = Splitter(programs(has_markers: false))
  before = unmarked.split(plain)
  var text = "", count = 0
  for at, line in before.lines {
    text.add(line.rebuild())
    if before.lines.get(at + 1) is some(next) and needs_prompt(line, next) { continue }
    for _ in 0..rng.below(3) {
      marker = if line.program == "shell" { "#" } else { "//" }
      text.add("{one_of(edit rng, ["", " \t"])}{marker}{one_of(edit rng, words)}\n")
      count += 1
    }
  }

  splitter = Splitter(programs(has_markers: true))
  after = splitter.split(text)
  expect after.lines.count(line => line.kind is :comment) == count
  expect after.exchanges().map(summary) == before.exchanges().map(summary)
  expect after.exchanges().all(exchange => exchange.expected().matches(exchange.output()))
}

fn compare(lines: [Text], fresh: Str, has_markers: Bool) -> Mismatch? {
  text = "$ run\n" + lines.join("")
  Splitter(programs(has_markers)).split(text).exchanges()[0].expected().mismatch(fresh)
}

fn any_lines(edit rng: random.Rng, choices: [Text]) -> List<Text> {
  var lines = List<Text>()
  for _ in 0..rng.below(5) { lines.push("{one_of(edit rng, choices)}\n") }
  lines
}

test "what a command printed passes, whatever remarks come after it" (seed: u64) {
  var rng = random.new(seed), shown = List<Text>(), printed = ""
  for _ in 0..rng.below(7) {
    line = one_of(edit rng, ["a\n", "\n", "#a\n", " # b\n"])
    printed.add(line)
    shown.push(one_of(edit rng, [line, line, line, line.replace("a", "[..]"), "...\n"]))
  }

  remarks = any_lines(edit rng, ["", "#a", "# Now [..]"])
  expect compare(shown + remarks, printed, has_markers: true) is none
}

test "blank lines at the end of fresh output never decide whether it passes" (seed: u64) {
  var rng = random.new(seed), shown = List<Text>(), printed = ""
  for _ in 0..rng.below(7) {
    line = one_of(edit rng, ["a", "#a", "", " ", "\t "])
    printed.add("{line}\n")
    shown.push(one_of(edit rng, [line, line, line.replace(" ", "[..] [..]"), "[..]", "..."]) + "\n")
  }

  below = shown + any_lines(edit rng, ["", "# Now"])
  ending = any_lines(edit rng, ["", " ", "\t ", "\r"]).join("")
  trimmed = printed.trim_end()
  expect compare(below, each(trimmed, "{trimmed}\n{ending}"), has_markers: true) is none

  other = any_lines(edit rng, ["a", "#a", " "]).join("").trim_end()
  passes = compare(below, other, has_markers: true) is none
  expect passes == (compare(below, "{other}\n{ending}", has_markers: true) is none)
}

// Whether the fresh output matches with the comments put back, up to a place where it may stop.
fn matches_with_comments(below: [Text], fresh: Str) -> Bool {
  for end in reverse 0..=below.size {
    if compare(below[..end], fresh, has_markers: false) is none { return true }
    if end > 0 and not (below[end - 1].is_blank() or below[end - 1].starts_with("#")) { break }
  }

  false
}

test "fresh output is compared without the comments, unless it matches with them" (seed: u64) {
  var rng = random.new(seed)
  for _ in 0..30 {
    below = any_lines(edit rng, ["a", "", "...", "[..]", "#a", "#[..]"])
    fresh = any_lines(edit rng, ["a", "b", "", "#a"]).join("")

    // The numbers that the lines have when the comments are there, from the command's on.
    var numbers: List<Int> = [1]
    for at, line in below {
      if not line.starts_with("#") { numbers.push(at + 2) }
    }

    without = compare(below.filter(line => not line.starts_with("#")), fresh, has_markers: false)
    wanted: Mismatch? = match without {
      _ if matches_with_comments(below, fresh) => none
      some(:differs(number, fresh_line)) => :differs(numbers[number - 1], fresh_line)
      some(:missing(number)) => :missing(numbers[number - 1])
      else => without
    }

    expect compare(below, fresh, has_markers: true) == wanted
  }
}
