import transcript { Program, Splitter }

// A terminal wrote this while the commands below were typed. Python was left by Ctrl-D.
const recording: List<Text> = [
  "ana@pc:~$ cat <<END",
  ">   one",
  "> > two",
  "> END",
  "  one",
  "> two",
  "ana@pc:~$ cd /usr",
  "ana@pc:/usr$ python3 -q",
  ">>> def f():",
  "...     return 1",
  "... ",
  ">>> f()",
  "1",
  ">>> ",
  "ana@pc:/usr$ sqlite3",
  "SQLite version 3.40.1 2022-12-28 14:03:47",
  "Connected to a \u{1b}[1mtransient in-memory database\u{1b}[0m.",
  "sqlite> select 1,",
  "   ...>   2;",
  "1|2",
  "sqlite> .quit",
  "ana@pc:/usr$ node",
  "Welcome to Node.js v22.23.2.",
  "> [1,\r",
  "... 2]\r",
  "[ 1, 2 ]",
  "> .exit\r",
  "ana@pc:/usr$ exit",
  "exit",
]

test "a real session gives back what was typed" {
  splitter = Splitter([
    Program { name: "bash", prompts: ["<word>@<word>:<text>$ "], continuations: ["> "] },
    Program { name: "python", prompts: [">>> "], continuations: ["... "] },
    Program { name: "sqlite", prompts: ["sqlite> "], continuations: ["   ...> "] },
    Program { name: "node", prompts: ["> "], continuations: ["... "], started_by: ["node"] },
  ])

  text = recording.join("\r\n")
  session = splitter.split(text)
  expect session.rebuild() == text
  expect session.exchanges().map(exchange => "{exchange.program()}: {exchange.command()}") == [
    "bash: cat <<END\n  one\n> two\nEND",
    "bash: cd /usr",
    "bash: python3 -q",
    "python: def f():\n    return 1\n",
    "python: f()",
    "python: ",
    "bash: sqlite3",
    "sqlite: select 1,\n  2;",
    "sqlite: .quit",
    "bash: node",
    "node: [1,\n2]",
    "node: .exit",
    "bash: exit",
  ]
}
