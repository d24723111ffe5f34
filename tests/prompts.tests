// Choosing among the prompts that fit a line: the one that closes first, those that run past
// another, and those that are written as another with more after it.
import transcript { Program, Splitter }
import ./helpers { checked_split, commands, commented_shell, follow, mysql, nesting_shell, python }

fn chosen(prompts: [Text], line: Str) -> Text {
  Splitter([Program { name: "sh", prompts }]).split(line).lines[0].prompt
}

test "the prompt that closes first wins, in whatever order they're listed" {
  expect chosen(["<text>$ ", "<text># "], "root:/# echo $ x") == "root:/# "
  expect chosen(["<text># ", "<text>$ "], "~$ ls # all") == "~$ "
}

test "a short prompt doesn't leave part of a longer one" {
  expect chosen([">", ">>> "], ">>> 1") == ">>> "
  expect chosen(["$ ", "$"], "$ ls") == "$ "
  expect chosen([">", ">>> "], ">>>") == ">>>"
}

test "a command may hold the text that ends a continuation prompt" {
  zsh = Program { name: "zsh", prompts: ["<text>% "], continuations: ["<text>> "] }
  expect commands(zsh, "~ % cd\n~ % echo hi > a\nok\n~ % sort a > b")
    == ["cd", "echo hi > a", "sort a > b"]
}

test "a command may hold the text that ends another program's prompt" {
  batch = [nesting_shell(), Program { ..mysql(), started_by: ["mysql <text>"] }]
  expect follow("$ mysql -e 'select 1'\n1\n$ echo done > log", batch)
    == ["sh0 mysql -e 'select 1'", "sh0 echo done > log"]

  zsh = Program { name: "zsh", prompts: ["<text>% "] }
  expect follow(">>> 7 % 2\n1\n>>> 3", [zsh, python()]) == ["py1 7 % 2", "py1 3"]
}

test "a command may hold the text that ends a prompt of the program that has just ended" {
  ghci = Program { name: "ghci", prompts: ["<text>> "], continuations: ["<text>| "] }
  command = each("ls > a", "ls | wc")
  expect follow("Prelude> 1\nLeaving GHCi.\n$ {command}", [nesting_shell(), ghci])
    == ["ghci1 1", "sh0 {command}"]
}

test "a prompt may go on past another's, if its pattern has that one's closing text" {
  tcsh = Program { name: "tcsh", prompts: ["[<text>] "] }
  pry = Program { name: "pry", prompts: ["[<number>] pry(<text>)> "], started_by: ["pry"] }
  expect follow("[me ~] pry\n[1] pry(main)> 1\n[2] pry(main)> 2\n[me ~] ls", [tcsh, pry])
    == ["tcsh0 pry", "pry1 1", "pry1 2", "tcsh0 ls"]

  counted = Program { name: "db", prompts: ["db: "], continuations: ["db: <number>> "] }
  expect follow("db: a\ndb: 2> b", [counted]) == ["db0 a\nb"]
}

test "one pattern that spells out another program's prompt is enough to keep it" {
  gdb = Program { name: "gdb", prompts: ["(<word>) "] }
  bash = Program { name: "bash", prompts: ["<text>$ "] }
  expect follow("(venv) ~$ ls", [bash, gdb]) == ["gdb1 ~$ ls"]

  spelled = Program { ..bash, prompts: ["<text>$ ", "(<word>) <text>$ "] }
  expect follow("(venv) ~$ ls", [spelled, gdb]) == ["bash0 ls"]
}

test "the prompt of a program that can't come next doesn't cut another's short" {
  bash = Program { name: "bash", prompts: ["<text>$ "] }
  gdb = Program { name: "gdb", prompts: ["(<word>) "], started_by: ["gdb"] }
  expect follow("~$ . activate\n(venv) ~$ ls", [bash, gdb]) == ["bash0 . activate", "bash0 ls"]
}

test "a program that's asked for doesn't take a continuation line by reaching into it" {
  root = Program { name: "root", prompts: ["<text># "], started_by: ["sudo <text>"] }
  expect follow("$ sudo sh <<END\n> ls # all\n> END", [nesting_shell(), root])
    == ["sh0 sudo sh <<END\nls # all\nEND"]
}

test "the part that one prompt adds to another isn't copied, in whatever order they're listed" {
  var prompts: List<Text> = ["➜  <word> "]
  prompts.insert(each(0..2), "➜  <word> git:(<word>) ")
  prompts.insert(each(0..3), "➜  <word> git:(<word>) ✗ ")
  text = """
    ➜  ~ cd shop
    ➜  shop git:(main) touch a
    ➜  shop git:(main) ✗   git log git:(x) b
    ➜  shop git:(main) ✗

    """

  expect commands(Program { ..commented_shell(), prompts }, text)
    == ["cd shop", "touch a", "  git log git:(x) b", ""]
}

test "nor is the part that one continuation prompt adds to another" {
  counting = Program { ..commented_shell(), continuations: ["> ", "> <number>: "] }
  expect commands(counting, "$ for a in b\n> 2: do echo\n> done\n") == ["for a in b\ndo echo\ndone"]
}

test "a command that begins like the added part loses that part" {
  expect commands(Program { ..commented_shell(), prompts: ["$ ", "$ <number>: "] }, "$ 1: a")
    == ["a"]
}

test "a longer prompt doesn't count if it only matches by running past the shorter" {
  windows = Program { name: "windows", prompts: ["<text>>", "<text>> "] }
  expect commands(windows, "C:\\>dir > a\nPS C:\\> dir > b") == ["dir > a", "dir > b"]
}

test "it does count if the added part is variable, even further on in the command" {
  counting = Program { name: "sh", prompts: ["<text>$ ", "<text>$ <number>: "] }
  expect commands(counting, "~$ echo $ 1: a") == ["a"]
}

test "a variable part of the longer prompt may take more than it does in the shorter" {
  spaced = Program { ..commented_shell(), prompts: ["➜  <text> ", "➜  <text> git:(<word>) "] }
  expect commands(spaced, "➜  my shop git:(main) make") == ["make"]
}

test "an unrelated prompt competes with the longer one, if the line has that" {
  prompts: List<Text> = ["<word> ", "<word> [<text>] ", "<text>: "]
  expect commands(
    Program { ..commented_shell(), prompts },
    "~ ls a: b\n~ [main] ls a: b\n~ [a: b] ls",
  ) == ["ls a: b", "ls a: b", "b] ls"]
}

test "a continuation prompt hides a main prompt that adds to it" {
  splitter = Splitter([Program { ..commented_shell(), prompts: ["$ ", "> db: "] }])
  session = checked_split(splitter, "$ a\n> db: b\nx\n> db: c\n")
  [only] = session.exchanges() else panic("there's one command")
  expect only.command() == "a\ndb: b"
  expect only.output_lines().map(line => line.number) == [3, 4]
}

test "among other prompts, the one that closes first still wins" {
  either = Program { ..commented_shell(), prompts: ["<text>$ ", "<text># "] }
  expect commands(either, "root:/# echo $ x\n") == ["echo $ x"]
}

test "a prompt that begins with another program's doesn't take that one's commands" {
  splitter = Splitter([
    Program { ..commented_shell(), prompts: ["<text>$ ", "(<word>) <text>$ "] },
    Program { name: "gdb", prompts: ["(<word>) "], started_by: ["gdb <text>"] },
  ])

  session = splitter.split("(venv) ~$ gdb shop\n(gdb) print $ + 1\n$2 = 43\n")
  expect session.exchanges().map(exchange => "{exchange.program()} {exchange.command()}")
    == ["shell gdb shop", "gdb print $ + 1"]
}

test "output and comments that only fit a broad prompt are commands" {
  splitter = Splitter([Program { ..commented_shell(), prompts: ["<text>% "] }])
  session = checked_split(splitter, "pc% coverage report\nTOTAL 80%\n# over 75% is enough\n")
  expect session.exchanges().map(exchange => exchange.command())
    == ["coverage report", "", "is enough"]
  expect session.lines.all(line => line.kind is :command)
}

// A prompt is a stem and any number of additions. `shown` is how each looks on the screen.
table Stem | pattern: Str     | shown: Str {
  fixed    | "$ "             | "$ "
  arrow    | "➜  <word> "     | "➜  shop "
  counter  | "In [<number>]:" | "In [12]:"
  folder   | "<text>> "       | "~/my files> "
}

table Addition | pattern: Str    | shown: Str {
  branch       | "git:(<word>) " | "git:(main) "
  dirty        | "✗ "            | "✗ "
  jobs         | "<number>: "    | "2: "
  bracket      | "<<<text>>"     | "<a b>"
}

// None of these begins like an addition, but some hold one, or the end of a stem.
const typed: List<Text> = ["", "make", "\t é ", "log git:(x) ✗ 2: <a>", "echo $ ✗ a]:✗ b > ✗ c"]

type Additions = List<Addition> where it.size <= 3

test "what's copied is what was typed, however prompts add to one another" (
  stem: Stem,
  family: List<Additions>,
) {
  var patterns: List<Text> = [stem.pattern], shown: List<Text> = [stem.shown]
  for at, additions in family.first_items(6) {
    pattern = stem.pattern + additions.map(addition => addition.pattern).join("")
    patterns.insert(if at % 2 == 0 { 0 } else { patterns.size }, pattern)
    shown.push(stem.shown + additions.map(addition => addition.shown).join(""))
  }

  lines = shown.flat_map(prompt => typed.map(text => prompt + text)).join("\n")
  wanted = shown.flat_map(_ => typed)
  expect commands(Program { name: "main", prompts: patterns }, lines) == wanted

  continued = Program { name: "continued", prompts: ["% "], continuations: patterns }
  expect commands(continued, "% a\n{lines}") == ["a\n" + wanted.join("\n")]
}
