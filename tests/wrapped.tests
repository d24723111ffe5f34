// Wrapping a long command with line joiners doesn't change what it does, so it mustn't change how
// the session is followed.
import random
import transcript { Program, Splitter }
import ./helpers { one_of }

const commands: List<Text> = [
  "ssh db",
  "ssh db uptime",
  "exit 1",
  "exit 1 2",
  "run it in sql",
  "run it in c",
  "sql -e 2 > 1",
  "cat log",
]

fn programs() -> List<Program> {
  [
    Program {
      name: "shell",
      prompts: ["$ "],
      continuations: ["+ "],
      line_joiner: '\\',
      started_by: ["ssh <word>"],
      starts_itself: true,
      ended_by: ["exit <number>"],
    },
    Program {
      name: "sql",
      prompts: ["<text>> "],
      line_joiner: '…',
      started_by: ["sql <text>", "run <text> sql"],
      ended_by: ["exit <number>"],
      needs_exit: true,
    },
  ]
}

table App | prompt: Str {
  shell   | "$ "
  sql     | "db> "
}

fn App.breaks(self) -> List<Text> {
  match self {
    :shell => [" \\\n", " \\\n    ", "\\\n+  ", " \\\n+ \\\n+ "]
    :sql => [" …\n", "…\n  "]
  }
}

// Shows where each command was typed, and what it printed.
fn follow(text: Str) -> List<(Text, Int, Text)> {
  Splitter(programs())
    .split(text)
    .exchanges()
    .map(exchange => (exchange.program(), exchange.depth(), exchange.output()))
}

// Puts one of the breaks in place of some of the spaces.
fn wrapped(edit rng: random.Rng, command: Str, breaks: [Text]) -> Text {
  var text = ""
  for word in command.words() {
    if not text.is_empty() {
      text.add(if rng.below(2) == 0 { one_of(edit rng, breaks) } else { " " })
    }

    text.add(word)
  }

  text
}

test "wrapping a command changes no exchange's program, depth or output" (seed: u64) {
  var rng = random.new(seed), plain = "", broken = ""
  for _ in 0..30 {
    app = App.all[rng.below(App.all.size)]
    command = one_of(edit rng, commands)

    // Once sql is open, a wrapped line with a "> " in it would show its prompt.
    if command.has('>') and (app is :sql or plain.contains(App.sql.prompt)) { continue }

    // Only type into a program whose prompt can come next.
    typed = "{app.prompt}{command}\nok\n"
    exchange = follow(plain + typed).last() else continue
    if exchange.0 != app.name or exchange.2 != "ok\n" { continue }

    plain.add(typed)
    broken.add("{app.prompt}{wrapped(edit rng, command, app.breaks())}\nok\n")
  }

  expect follow(broken) == follow(plain)
}

test "the prompt of an open program is never joined to a command" {
  expect follow("db> ssh db\n$ cat \\\n> 1\nok\n")
    == [("sql", 1, ""), ("shell", 2, ""), ("sql", 1, "ok\n")]
}
