// Prompts of one program that are written as another with more after it.
import transcript { Program, Splitter }
import ./helpers { commands, commented_shell }

test "the part that one prompt adds to another isn't copied, in whatever order they're listed" {
  var prompts: List<Text> = ["➜  <word> "]
  prompts.insert(each(0..2), "➜  <word> git:(<word>) ")
  prompts.insert(each(0..3), "➜  <word> git:(<word>) ✗ ")
  text = """
    ➜  ~ cd shop
    ➜  shop git:(main) touch a
    ➜  shop git:(main) ✗   git log git:(x) b
    ➜  shop git:(main) ✗

    """

  expect commands(Program { ..commented_shell(), prompts }, text)
    == ["cd shop", "touch a", "  git log git:(x) b", ""]
}

test "nor is the part that one continuation prompt adds to another" {
  counting = Program { ..commented_shell(), continuations: ["> ", "> <number>: "] }
  expect commands(counting, "$ for a in b\n> 2: do echo\n> done\n") == ["for a in b\ndo echo\ndone"]
}

test "a command that begins like the added part loses that part" {
  expect commands(Program { ..commented_shell(), prompts: ["$ ", "$ <number>: "] }, "$ 1: a")
    == ["a"]
}

test "a longer prompt doesn't count if it only matches by running past the shorter" {
  windows = Program { name: "windows", prompts: ["<text>>", "<text>> "] }
  expect commands(windows, "C:\\>dir > a\nPS C:\\> dir > b") == ["dir > a", "dir > b"]
}

test "a variable part of the longer prompt may take more than it does in the shorter" {
  spaced = Program { ..commented_shell(), prompts: ["➜  <text> ", "➜  <text> git:(<word>) "] }
  expect commands(spaced, "➜  my shop git:(main) make") == ["make"]
}

test "an unrelated prompt competes with the longer one, if the line has that" {
  prompts: List<Text> = ["<word> ", "<word> [<text>] ", "<text>: "]
  expect commands(
    Program { ..commented_shell(), prompts },
    "~ ls a: b\n~ [main] ls a: b\n~ [a: b] ls",
  ) == ["ls a: b", "ls a: b", "b] ls"]
}

test "among other prompts, the one that closes first still wins" {
  either = Program { ..commented_shell(), prompts: ["<text>$ ", "<text># "] }
  expect commands(either, "root:/# echo $ x\n") == ["echo $ x"]
}

test "a prompt that begins with another program's doesn't take that one's commands" {
  splitter = Splitter([
    Program { ..commented_shell(), prompts: ["<text>$ ", "(<word>) <text>$ "] },
    Program { name: "gdb", prompts: ["(<word>) "], started_by: ["gdb <text>"] },
  ])

  session = splitter.split("(venv) ~$ gdb shop\n(gdb) print $ + 1\n$2 = 43\n")
  expect session.exchanges().map(exchange => "{exchange.program()} {exchange.command()}")
    == ["shell gdb shop", "gdb print $ + 1"]
}

// A prompt is a stem and any number of additions. `shown` is how each looks on the screen.
table Stem | pattern: Str     | shown: Str {
  fixed    | "$ "             | "$ "
  arrow    | "➜  <word> "     | "➜  shop "
  counter  | "In [<number>]:" | "In [12]:"
  folder   | "<text>> "       | "~/my files> "
}

table Addition | pattern: Str    | shown: Str {
  branch       | "git:(<word>) " | "git:(main) "
  dirty        | "✗ "            | "✗ "
  jobs         | "<number>: "    | "2: "
  bracket      | "<<<text>>"     | "<a b>"
}

// None of these begins like an addition, but some hold one, or the end of a stem.
const typed: List<Text> = ["", "make", "\t é ", "log git:(x) ✗ 2: <a>", "echo $ ✗ a]:✗ b > ✗ c"]

type Additions = List<Addition> where it.size <= 3

test "what's copied is what was typed, however prompts add to one another" (
  stem: Stem,
  family: List<Additions>,
) {
  var patterns: List<Text> = [stem.pattern], shown: List<Text> = [stem.shown]
  for at, additions in family.first_items(6) {
    pattern = stem.pattern + additions.map(addition => addition.pattern).join("")
    patterns.insert(if at % 2 == 0 { 0 } else { patterns.size }, pattern)
    shown.push(stem.shown + additions.map(addition => addition.shown).join(""))
  }

  lines = shown.flat_map(prompt => typed.map(text => prompt + text)).join("\n")
  wanted = shown.flat_map(_ => typed)
  expect commands(Program { name: "main", prompts: patterns }, lines) == wanted

  continued = Program { name: "continued", prompts: ["% "], continuations: patterns }
  expect commands(continued, "% a\n{lines}") == ["a\n" + wanted.join("\n")]
}
