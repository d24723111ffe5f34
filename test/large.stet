// Runs very long transcripts through the built package. If a step took quadratic time, this would
// take hours instead of seconds.
import transcript { Program, Splitter }

const count = 500_000

fn check(name: Str, is_right: fn() -> Bool) {
  start = Clock.monotonic()
  if not is_right() { panic("wrong answer") }
  Console.print("{name}: {Clock.monotonic() - start}")
}

fn main() {
  shell = Program {
    name: "shell",
    prompts: ["$ ", "<word>@<word>:<text>$ "],
    continuations: ["> "],
    line_joiner: '\\',
    started_by: ["bash"],
    starts_itself: true,
  }

  python = Program { name: "python", prompts: [">>> "], started_by: ["python3"] }
  splitter = Splitter([shell, python])

  check("many exchanges", () => {
    text = "ana@pc:~/src$ python3\nPython 3.12\n>>> 1 + 1\n2\n".repeat(count)
    session = splitter.split(text)
    exchanges = session.exchanges()
    session.rebuild() == text
      and exchanges.size == 2 * count
      and exchanges.all(exchange => exchange.expected().matches(exchange.output()))
  })

  check("deep nesting", () => {
    text = "$ bash\n>>> not started\n".repeat(count)
    splitter.split(text).exchanges().last()?.depth() == count - 1
  })

  check("a long command", () => {
    text = "$ a\\\n" + "> a\\\n".repeat(count)
    splitter.split(text).exchanges()[0].command() == "a\\\n".repeat(count) + "a\\"
  })

  check("a long line that's nearly a prompt", () => {
    text = "a@b:$".repeat(4 * count) + "x"
    splitter.split(text).exchanges().is_empty()
  })

  check("many wildcards", () => {
    text = "$ run\n" + "...\nstep [..] ok\n".repeat(count) + "a[..]".repeat(count)
    fresh = "noise\nstep 1 ok\n".repeat(count) + "ab".repeat(count)
    splitter.split(text).exchanges()[0].expected().matches(fresh)
  })

  check("many wildcards that stand for blank lines", () => {
    text = "$ run\n...\n" + "[..]\n".repeat(2 * count)
    splitter.split(text).exchanges()[0].expected().matches("a\n".repeat(count))
  })

  check("a mismatch far from the end", () => {
    steps = List.filled_by(count, at => "step {at}\n").join("")
    wanted = splitter.split("$ run\n...\n{steps}").exchanges()[0].expected()
    wanted.mismatch("a\n{steps}" + "b\n".repeat(count)) == :extra(count + 2)
  })

  commented = Splitter([Program { ..shell, comment_marker: "#" }])
  notes = "# note\n".repeat(2 * count)

  check("many comments", () => {
    text = "$ make\n{notes}ok\n"
    session = commented.split(text)
    [make] = session.exchanges() else return false
    wanted = make.expected()
    session.rebuild() == text
      and make.output() == "ok\n"
      and wanted.mismatch("no") == :differs(1_000_002, 1)
      and wanted.matches("{notes}ok")
  })

  check("many comments after the output", () => {
    some_notes = "# note\n".repeat(count)
    wanted = commented.split("$ make\nok\n{notes}").exchanges()[0].expected()
    wanted.matches("ok\n{some_notes}") and wanted.mismatch("ok\n{some_notes}no") == :extra(2)
  })

  check("many comments between a wildcard and a remark", () => {
    wanted = commented.split("$ make\n# a\nb\n...\n{notes}ok\n# end").exchanges()[0].expected()
    wanted.matches("# a\nb\nnoise\n{notes}ok\n\n")
  })

  // Without its comment this fails, and a search for the closest place would be quadratic.
  check("many like lines that only pass with a comment", () => {
    lines = "ok\n".repeat(count)
    wanted = commented.split("$ make\n...\n{lines}done\n{notes}").exchanges()[0].expected()
    wanted.mismatch("{lines}{lines}done\n{notes}") is none
  })

  check("many comments in a command", () => {
    text = "$ a\\\n{notes}" + "b\\\n# note\n".repeat(count)
    commented.split(text).exchanges()[0].command() == "a\\" + "\nb\\".repeat(count)
  })
}
