// Runs very long documents through the built package. If a step took quadratic time, this would
// take hours instead of seconds.
import transcript { Program, Splitter }

const count = 1_000_000

const tutorial = """
  ```
  $ node
  ```
  > A quoted remark.
  ```js
  > 1 + 1
  2
  ```
  Back in the shell:
  ```
  $ ls
  ```

  """

fn check(splitter: Splitter, name: Str, text: Str, wanted: Size) {
  start = Clock.monotonic()
  document = splitter.split_document(text)
  exchanges = document.exchanges()
  is_right = exchanges.size == wanted
    and exchanges.all(exchange => document.block_of(exchange) is not none)
    and document.rebuild() == text

  if not is_right { panic("wrong answer") }
  Console.print("{name}: {Clock.monotonic() - start}")
}

fn main() {
  splitter = Splitter([
    Program { name: "shell", prompts: ["$ ", "# "], continuations: ["> "], line_joiner: '\\' },
    Program {
      name: "python",
      prompts: [">>> "],
      continuations: ["... "],
      started_by: ["python3"],
      ended_by: ["exit()"],
      needs_exit: true,
    },
    Program { name: "node", prompts: ["> "], continuations: ["... "], started_by: ["node"] },
  ])

  check(splitter, "many blocks", tutorial.repeat(100_000), 300_000)
  check(splitter, "indented prose", "    no prompt\n".repeat(count), 0)
  check(splitter, "indented quotes", "    > quoted\n".repeat(count), 0)
  check(splitter, "fences that never close", "```a\n".repeat(count), 0)
  check(splitter, "blocks that each end the last", " $ a\n\t$ b\n".repeat(count / 2), count)
  check(splitter, "blank lines after a block", " $ a" + "\n".repeat(count) + "b", 1)
  check(splitter, "a wide margin", " ".repeat(count) + "$ a" + "\n ".repeat(count), 1)
  check(splitter, "a long fence", "`".repeat(count) + "\n$ a" + "\n```".repeat(count), 1)
  check(splitter, "many list markers", "- 1. ".repeat(count) + "```\n$ a", 1)
  check(splitter, "a long list of blocks", "1. ```\n   $ a\n   ```\n".repeat(count / 2), count / 2)

  commented = Splitter([Program { name: "shell", prompts: ["$ "], comment_marker: "#" }])
  check(commented, "many comments", "```\n$ a\n" + "# note\n".repeat(count), 1)

  // Each block nests two levels deeper, until the last ones start afresh.
  nested =
    " $ node\n > python3\n >>> node\nThen:\n" + " > python3\n >>> node\nThen:\n".repeat(count / 4)
  check(
    splitter,
    "deep nesting",
    nested + " >>> 1\nThen:\n $ a\nThen:\n".repeat(count / 4),
    count + 3,
  )
}
