// A program that uses the package. It lists a tutorial's commands, and checks the tutorial against
// what two of them print today.
import transcript { Program, Splitter }

const tutorial = """
  ana@pc:~$ cd shop
  ana@pc:~/shop$ make \\
  >     test
  ...
  12 passed in [..]s
  ana@pc:~/shop$ python3
  Python [..]
  >>> for price in [5, 12]:
  ...     print("$", price)
  ...
  $ 5
  $ 12
  >>> exit()
  ana@pc:~/shop$ shop --version
  shop 1.[..]
  """

// A real tool would run the command.
fn fresh_output(command: Str) -> Text? {
  if command.starts_with("make") { return "cc shop.c\n./run-tests\n12 passed in 0.31s\n" }
  if command == "shop --version" { return "shop 2.0.1\n" }
  none
}

fn main() {
  shell = Program {
    name: "shell",
    prompts: ["$ ", "<word>@<word>:<text>$ "],
    continuations: ["> "],
    line_joiner: '\\',
  }

  python = Program {
    name: "python",
    prompts: [">>> "],
    continuations: ["... "],
    started_by: ["python3"],
    ended_by: ["exit()"],
    needs_exit: true,  // Otherwise "$ 5" would be taken for a return to the shell.
  }

  splitter = Splitter([shell, python])
  session = splitter.split(tutorial)
  for exchange in session.exchanges() {
    Console.print("# line {exchange.line_number()}, in {exchange.program()}")
    Console.print(exchange.command())

    fresh = fresh_output(exchange.command()) else continue
    Console.print(match exchange.expected().mismatch(fresh) {
      some(mismatch) => "# out of date: {mismatch}"
      none => "# still right"
    })
  }
}
