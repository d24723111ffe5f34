// Compares the splitter with a slow model of the rules in NOTES.md, which keeps the open programs
// in a plain list. The programs share their prompts and commands, so that the order of the rules
// shows.
import random
import transcript { Kind, Line, Program, Splitter }
import ./helpers { one_of }

const prompts: List<Text> = ["a> ", "b> ", "c> ", "d> "]
const words: List<Text> = ["x", "y", "z"]

// Two of these also begin a prompt or a command.
const markers: List<Text> = ["#", "#", "a", "x"]

fn any_text(edit rng: random.Rng) -> Text {
  one_of(edit rng, if rng.below(5) == 0 { ["#", "#\\"] } else { words + ["\\", ""] })
}

fn some_of(edit rng: random.Rng, choices: [Text]) -> List<Text> {
  var chosen = List<Text>()
  for choice in choices {
    if rng.below(choices.size) == 0 { chosen.push(choice) }
  }

  chosen
}

fn any_program(edit rng: random.Rng, name: Str) -> Program {
  Program {
    name,
    prompts: [one_of(edit rng, prompts)] + some_of(edit rng, prompts),
    continuations: some_of(edit rng, prompts),
    line_joiner: if rng.below(2) == 0 { '\\' } else { none },
    started_by: some_of(edit rng, words + ["\\"]),
    starts_itself: rng.below(2) == 0,
    ended_by: some_of(edit rng, words),
    needs_exit: rng.below(3) == 0,
    comment_marker: if rng.below(2) == 0 { one_of(edit rng, markers) } else { none },
  }
}

data Classed { kind: Kind, prompt: Text, program: Text, depth: Int }

fn class_of(line: Line) -> Classed {
  Classed { kind: line.kind, prompt: line.prompt, program: line.program, depth: line.depth }
}

type Model {
  programs: List<Program>,
  // The indexes of the open programs, outermost first.
  open: List<Int> = [0],
  // The latest command's lines.
  command: List<Text> = [],
  // The latest line that wasn't a comment, if it was part of a command.
  typed: Text? = none,
  is_after_comment: Bool = false,
  // Whether a block's end cut the latest command off after a joiner.
  is_cut_off: Bool = false,
}

fn Model.running(self) -> Program { @programs[@open[@open.size - 1]] }

// Each of these three returns what could be open next, the likeliest first.
fn Model.exits(self) -> List<List<Int>> {
  var all = List<List<Int>>()
  for size in reverse 1..@open.size {
    all.push(@open[..size])
    if @programs[@open[size - 1]].needs_exit { break }
  }

  all
}

fn Model.asked_for(self) -> List<List<Int>> {
  if @command.is_empty() or @is_cut_off { return [] }

  var whole = @command.join("\n")
  if @running().line_joiner is not none { whole = whole.replace("\\\n", " ") }
  command = whole.cut('\n').0.trim()
  var all = if @running().ended_by.has(command) { @exits() } else { [] }
  for index, program in @programs {
    may_start = program.starts_itself or program.name != @running().name
    if may_start and program.started_by.has(command) { all.push(@open + [index]) }
  }

  all
}

fn Model.unasked(self) -> List<List<Int>> {
  var all: List<List<Int>> = [@open]
  if not @running().needs_exit { all.append(@exits()) }
  for index in 1..@programs.size {
    if @command.is_empty() or @programs[index].started_by.is_empty() { all.push(@open + [index]) }
  }

  all
}

fn Model.is_joined(self) -> Bool {
  @running().line_joiner is not none and @typed is some(text) and text.ends_with("\\")
}

fn Model.read(edit self, prompt: Text, text: Text) -> Classed {
  is_joined = @is_joined()
  looks_continued = @running().continuations.has(prompt)
  var choices = if is_joined { [] } else { @asked_for() }
  if not looks_continued { choices.append(@unasked()) }

  next = choices.first_where(open => {
    program = @programs[open[open.size - 1]]
    program.prompts.has(prompt) and not program.continuations.has(prompt)
  })

  var kind = Kind.output, cut = ""
  if next is some(open) {
    kind = :command
    cut = prompt
    @open = open
    @command = []
    @is_cut_off = false
  } else if looks_continued and (is_joined or (@typed is not none and not @is_after_comment)) {
    kind = :continuation
    cut = prompt
  } else if @running().comment_marker is some(marker)
      and (prompt + text).trim().starts_with(marker) {
    kind = :comment
  } else if is_joined {
    kind = :continuation
  }

  @is_after_comment = kind is :comment
  if not @is_after_comment {
    if kind is not :output { @command.push(prompt[cut.size..] + text) }
    @typed = if kind is :output { none } else { text }
  }

  Classed { kind, prompt: cut, program: @running().name, depth: @open.size - 1 }
}

test "each line's class, program and depth agree with the model" (seed: u64) {
  var rng = random.new(seed)
  for _ in 0..20 {
    var model = Model { programs: ["p", "q", "r", "s"].map(name => any_program(edit rng, name)) }
    var screen = "", wanted = List<Classed>()
    for _ in 0..30 {
      prompt = one_of(edit rng, prompts + [""])
      text = any_text(edit rng)
      screen.add("{prompt}{text}\n")
      wanted.push(model.read(prompt, text))
    }

    splitter = Splitter(model.programs)
    expect wanted == splitter.split(screen).lines.map(class_of)
  }
}

// A line of a document, in the parts that it's made of. `text` may be a run of backticks.
data Drawn {
  indentation: Text,
  bullets: Text = "",
  prompt: Text = "",
  text: Text,
  label: Text = "",
}

fn Drawn.is_only_indentation(self) -> Bool { @prompt.is_empty() and @text.is_empty() }

fn Drawn.is_fence(self) -> Bool { @prompt.is_empty() and @text.starts_with("```") }

fn Drawn.closes(self, opening: Drawn) -> Bool {
  @is_fence()
    and @bullets.is_empty()
    and @label.is_empty()
    and @text.size >= opening.text.size
    and @indentation.size - opening.indentation.size - opening.bullets.size <= 3
}

const indentations: List<Text> = ["", "", " ", "\t", "  ", "    ", "     "]

// Neighboring lines tend to share their indentation, so that blocks have margins.
fn any_lines(edit rng: random.Rng) -> List<Drawn> {
  var all = List<Drawn>(), indentation = ""
  for _ in 0..60 {
    if rng.below(5) == 0 { indentation = one_of(edit rng, indentations) }
    all.push(
      if rng.below(4) == 0 {
        text = one_of(edit rng, ["``", "```", "```", "````"])
        bullets = if rng.below(3) == 0 {
          one_of(edit rng, ["- ", "*\t", "1. ", "+ 10)  "])
        } else {
          ""
        }

        Drawn { indentation, bullets, text, label: one_of(edit rng, ["", "", "", "sh", "md"]) }
      } else {
        prompt = one_of(edit rng, prompts + ["", ""])
        Drawn { indentation, prompt, text: any_text(edit rng) }
      }
    )
  }

  all
}

// Reads the line if it could be a block's first command.
fn Model.read_first(edit self, prompt: Text, text: Text) -> Classed? {
  var ways: List<Model> = [self]
  if not @running().continuations.has(prompt) { ways.push(Model { programs: @programs }) }
  for edit way in ways {
    classed = way.read(prompt, text)
    if classed.kind is :command {
      self = copy way
      return classed
    }
  }

  none
}

// A line that isn't prose, with its block's first line and label.
data Placed { number: Int, classed: Classed, text: Text, block: Int, label: Text }

// Reads the lines from `start` to `end` of the block that opens at `opening`.
fn Model.read_block(edit self, all: [Drawn], opening: Int, start: Int, end: Int) -> List<Placed> {
  filled = all[start..end].filter(line => not line.is_only_indentation())
  var margin: Text = copy filled.first()?.indentation else ""
  while not filled.all(line => line.indentation.starts_with(margin)) { _ = margin.pop() }

  var placed = List<Placed>()
  for at in start..end {
    line = all[at]
    extra = line.indentation[line.indentation.common_prefix(margin).size..]
    prompt: Text = if extra.is_empty() { line.prompt } else { "" }
    whole = "{extra}{line.bullets}{line.prompt}{line.text}{line.label}"
    classed = if placed.is_empty() {
      @read_first(prompt, line.text) else continue
    } else {
      @read(prompt, whole[prompt.size..])
    }

    label = if start == opening { "" } else { all[opening].label }
    text = whole[classed.prompt.size..]
    placed.push(Placed { number: at + 1, classed, text, block: opening + 1, label })
  }

  @is_cut_off = @is_cut_off or @is_joined()
  @typed = none
  placed
}

fn Model.read_document(edit self, all: [Drawn], labels: [Text]?) -> List<Placed> {
  var placed = List<Placed>(), at = 0
  while at < all.size {
    line = all[at]
    var end = at + 1, trial = copy self
    if line.is_fence() {
      while end < all.size and not all[end].closes(line) { end += 1 }
      if line.label.is_empty() or (labels?.has(line.label) else true) {
        placed.append(@read_block(all, at, at + 1, end))
      }

      end += 1
    } else if not line.indentation.is_empty() and trial.read_first(line.prompt, "") is not none {
      while all.get(end) is some(next)
          and (next.is_only_indentation() or next.indentation.starts_with(line.indentation)) {
        end += 1
      }

      while all[end - 1].is_only_indentation() { end -= 1 }
      placed.append(@read_block(all, at, at, end))
    }

    at = end
  }

  placed
}

test "a document's sessions and their blocks agree with the model" (seed: u64) {
  var rng = random.new(seed)
  for _ in 0..10 {
    var model = Model { programs: ["p", "q", "r", "s"].map(name => any_program(edit rng, name)) }
    all = any_lines(edit rng)
    labels: List<Text>? = if rng.below(2) == 0 { ["sh"] } else { none }
    ending = one_of(edit rng, ["\n", "\r\n"])
    text = one_of(edit rng, ["", "\u{feff}"])
      + all
        .map(line => "{line.indentation}{line.bullets}{line.prompt}{line.text}{line.label}{ending}")
        .join("")

    splitter = Splitter(model.programs)
    document = splitter.split_document(text, labels)
    var found = List<Placed>()
    for exchange in document.exchanges() {
      block = document.block_of(exchange) else panic("an exchange has no block")
      found.append(exchange.lines.map(line => Placed {
        number: line.number,
        classed: class_of(line),
        text: line.text,
        block: block.line_number,
        label: block.label else "",
      }))
    }

    expect found == model.read_document(all, labels)
    expect document.lines.filter(line => line is :session(_)).map(line => line.number())
      == found.map(line => line.number)
    expect document.rebuild() == text
  }
}
