// Compares the splitter with a slow model of the rules in NOTES.md, which keeps the open programs
// in a plain list. The programs share their prompts and commands, so that the order of the rules
// shows.
import random
import transcript { Kind, Program, Splitter }

const prompts: List<Text> = ["a> ", "b> ", "c> ", "d> "]
const words: List<Text> = ["x", "y", "z"]

fn some_of(edit rng: random.Rng, choices: [Text]) -> List<Text> {
  var chosen = List<Text>()
  for choice in choices {
    if rng.below(choices.size) == 0 { chosen.push(choice) }
  }

  chosen
}

fn one_of(edit rng: random.Rng, choices: [Text]) -> Text { choices[rng.below(choices.size)] }

fn any_program(edit rng: random.Rng, name: Str) -> Program {
  Program {
    name,
    prompts: [one_of(edit rng, prompts)] + some_of(edit rng, prompts),
    continuations: some_of(edit rng, prompts),
    line_joiner: if rng.below(2) == 0 { '\\' } else { none },
    started_by: some_of(edit rng, words + ["\\"]),
    starts_itself: rng.below(2) == 0,
    ended_by: some_of(edit rng, words),
    needs_exit: rng.below(3) == 0,
  }
}

data Classed { kind: Kind, prompt: Text, program: Text, depth: Int }

type Model {
  programs: List<Program>,
  // The indexes of the open programs, outermost first.
  open: List<Int> = [0],
  // The latest command's lines.
  command: List<Text> = [],
  // The line before, if it was part of a command.
  typed: Text? = none,
}

fn Model.running(self) -> Program { @programs[@open[@open.size - 1]] }

// Each of these three returns what could be open next, the likeliest first.
fn Model.exits(self) -> List<List<Int>> {
  var all = List<List<Int>>()
  for size in reverse 1..@open.size {
    all.push(@open[..size])
    if @programs[@open[size - 1]].needs_exit { break }
  }

  all
}

fn Model.asked_for(self) -> List<List<Int>> {
  if @command.is_empty() { return [] }

  var whole = @command.join("\n")
  if @running().line_joiner is not none { whole = whole.replace("\\\n", " ") }
  command = whole.cut('\n').0.trim()
  var all = if @running().ended_by.has(command) { @exits() } else { [] }
  for index, program in @programs {
    may_start = program.starts_itself or program.name != @running().name
    if may_start and program.started_by.has(command) { all.push(@open + [index]) }
  }

  all
}

fn Model.unasked(self) -> List<List<Int>> {
  var all: List<List<Int>> = [@open]
  if not @running().needs_exit { all.append(@exits()) }
  for index in 1..@programs.size {
    if @command.is_empty() or @programs[index].started_by.is_empty() { all.push(@open + [index]) }
  }

  all
}

fn Model.read(edit self, prompt: Text, text: Text) -> Classed {
  is_joined = @running().line_joiner is not none and @typed == "\\"
  looks_continued = @running().continuations.has(prompt)
  var choices = if is_joined { [] } else { @asked_for() }
  if not looks_continued { choices.append(@unasked()) }

  next = choices.first_where(open => {
    program = @programs[open[open.size - 1]]
    program.prompts.has(prompt) and not program.continuations.has(prompt)
  })

  var kind = Kind.output, cut = ""
  if next is some(open) {
    kind = :command
    cut = prompt
    @open = open
    @command = []
  } else if looks_continued and @typed is not none {
    kind = :continuation
    cut = prompt
  } else if is_joined {
    kind = :continuation
  }

  if kind is not :output { @command.push(prompt[cut.size..] + text) }
  @typed = if kind is :output { none } else { text }
  Classed { kind, prompt: cut, program: @running().name, depth: @open.size - 1 }
}

test "each line's class, program and depth agree with the model" (seed: u64) {
  var rng = random.new(seed)
  for _ in 0..20 {
    var model = Model { programs: ["p", "q", "r", "s"].map(name => any_program(edit rng, name)) }
    var screen = "", wanted = List<Classed>()
    for _ in 0..30 {
      prompt = one_of(edit rng, prompts + [""])
      text = one_of(edit rng, words + ["\\", ""])
      screen.add("{prompt}{text}\n")
      wanted.push(model.read(prompt, text))
    }

    splitter = Splitter(model.programs)
    expect wanted == splitter.split(screen).lines.map(line => Classed {
      kind: line.kind,
      prompt: line.prompt,
      program: line.program,
      depth: line.depth,
    })
  }
}
