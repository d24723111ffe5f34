// Plays random sessions on a pretend terminal, which knows what was typed into which program. The
// splitter has to work that out from the screen.
import transcript { Program, Splitter }

table App | prompt: Str            | more: Str {
  shell   | "me@pc:~/my files/N$ " | "> "
  ipython | "In [N]: "             | "   ...: "
  sql     | "dbN=# "               | "dbN-# "
}

fn described(app: App, prompt: Str, more: Str) -> Program {
  Program {
    name: app.name,
    prompts: [prompt],
    continuations: [more],
    started_by: ["run {app.name}"],
    starts_itself: true,
    ended_by: ["quit"],
  }
}

fn narrowly_described() -> List<Program> {
  [
    described(:shell, "<word>@<word>:<text>$ ", "> "),
    described(:ipython, "In [<number>]: ", "<spaces>...: "),
    described(:sql, "<word>=# ", "<word>-# "),
  ]
}

// Each of these patterns could also reach past any other prompt, into what was typed.
fn loosely_described() -> List<Program> {
  [
    described(:shell, "<text>$ ", "<text>> "),
    described(:ipython, "<text>]: ", "<text>...: "),
    described(:sql, "<text>=# ", "<text>-# "),
  ]
}

// Some of what's typed looks like a prompt.
table Typed | code: Str {
  word      | "é"
  indented  | "    x = 1"
  tabbed    | "\tx "
  dollar    | "echo 5$ each"
  arrow     | "> file"
  endings   | "a$ b> c]: d...: e=# f-# g"
  backwards | "a-# b=# c...: d]: e> f$ g"
  nothing   | ""
}

type Step = enter(Typed, List<Typed>) | print(App) | start(App) | quit | crash

data Record { app: Text, depth: Int, command: Text, output: Text = "" }

type Terminal { screen: List<Text> = [], open: List<App> = [:shell], records: List<Record> = [] }

fn Terminal.app(self) -> App { @open[@open.size - 1] }

fn Terminal.enter(edit self, typed: [Str]) {
  for at, code in typed {
    prompt = if at == 0 { @app().prompt } else { @app().more }
    @screen.push(prompt.replace("N", "{@records.size}") + code)
  }

  @records.push(Record { app: @app().name, depth: @open.size - 1, command: typed.join("\n") })
}

fn Terminal.print(edit self, line: Str) {
  @screen.push(line)
  @records[@records.size - 1].output.add("{line}\n")
}

fn Terminal.play(edit self, step: Step) {
  match step {
    :enter(first, more) => @enter(([first] + more).map(typed => typed.code))
    :print(app) => {
      @enter(["show"])
      @print("  it says")
      @print(app.more.replace("N", "1") + "this")
      if not @open.has(app) { @print(app.prompt.replace("N", "1") + "that") }
    }
    :start(app) => {
      @enter(["run {app.name}"])
      @print("Welcome")
      @open.push(app)
    }
    :quit => {
      @enter(["quit"])
      if @open.size > 1 { _ = @open.pop() }
    }
    // A crash back to the same prompt leaves nothing on the screen to tell it by.
    :crash => if @open.size > 1 and @open[@open.size - 2] != @app() {
      @enter(["oops"])
      _ = @open.pop()
    }
  }
}

test "the splitter finds what was typed, where, and what it printed" (steps: List<Step>) {
  var terminal = Terminal {}
  for step in steps { terminal.play(step) }

  splitter = Splitter(each(narrowly_described(), loosely_described()))
  margin = each("", "    ")
  ending = each("\n", "\r\n")
  text = terminal.screen.map(line => "{margin}{line}{ending}").join("")
  session = splitter.split(text)
  expect session.rebuild() == text
  expect terminal.records == session.exchanges().map(exchange => Record {
    app: exchange.program(),
    depth: exchange.depth(),
    command: exchange.command(),
    output: exchange.output(),
  })
}
