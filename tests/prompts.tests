// Prompts of one program that are written as another with more after it.
import transcript { Program, Splitter }

fn shell() -> Program {
  Program {
    name: "shell",
    prompts: ["$ "],
    continuations: ["> "],
    line_joiner: '\\',
    comment_marker: "#",
  }
}

fn commands(program: Program, text: Str) -> List<Text> {
  splitter = Splitter([program])
  session = splitter.split(text)
  if session.rebuild() != text { panic("the transcript wasn't rebuilt") }
  session.exchanges().map(exchange => exchange.command())
}

test "the part that one prompt adds to another isn't copied, in whatever order they're listed" {
  var prompts: List<Text> = ["➜  <word> "]
  prompts.insert(each(0..2), "➜  <word> git:(<word>) ")
  prompts.insert(each(0..3), "➜  <word> git:(<word>) ✗ ")
  text = """
    ➜  ~ cd shop
    ➜  shop git:(main) touch a
    ➜  shop git:(main) ✗   git log git:(x) b
    ➜  shop git:(main) ✗

    """

  expect commands(Program { ..shell(), prompts }, text)
    == ["cd shop", "touch a", "  git log git:(x) b", ""]
}

test "nor is the part that one continuation prompt adds to another" {
  counting = Program { ..shell(), continuations: ["> ", "> <number>: "] }
  expect commands(counting, "$ for a in b\n> 2: do echo\n> done\n") == ["for a in b\ndo echo\ndone"]
}

test "among other prompts, the one that closes first still wins" {
  either = Program { ..shell(), prompts: ["<text>$ ", "<text># "] }
  expect commands(either, "root:/# echo $ x\n") == ["echo $ x"]
}

test "a prompt that begins with another program's doesn't take that one's commands" {
  splitter = Splitter([
    Program { ..shell(), prompts: ["<text>$ ", "(<word>) <text>$ "] },
    Program { name: "gdb", prompts: ["(<word>) "], started_by: ["gdb <text>"] },
  ])

  session = splitter.split("(venv) ~$ gdb shop\n(gdb) print $ + 1\n$2 = 43\n")
  expect session.exchanges().map(exchange => "{exchange.program()} {exchange.command()}")
    == ["shell gdb shop", "gdb print $ + 1"]
}
