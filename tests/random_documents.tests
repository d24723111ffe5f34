// What must hold of any document, checked on random ones: a fence around a transcript changes only
// its line numbers, and neither what the prose says nor a list around a block changes anything.
import random
import transcript { Exchange, Line, Program, Splitter }
import ./helpers { one_of }

fn programs(extra_prompt: Str) -> List<Program> {
  [
    Program {
      name: "shell",
      prompts: ["$ ", "<word>@<text>$ "],
      continuations: ["> "],
      line_joiner: '\\',
      started_by: ["bash"],
      starts_itself: true,
      ended_by: ["exit"],
      comment_marker: "#",
    },
    Program { name: "node", prompts: ["> "], continuations: ["... "], started_by: ["node"] },
    Program {
      name: "db",
      prompts: [extra_prompt],
      continuations: ["  -> "],
      started_by: ["db <text>"],
      ended_by: ["exit"],
      needs_exit: true,
      comment_marker: "-",
    },
  ]
}

const starts: List<Text> = [
  "", "", "# ", "$ ", "$ ", "$", "a@b$ ", "> ", "... ", "db> ", "  -> ", "  % ",
]

const words: List<Text> = ["", "é", "bash", "node", "db a", "exit", "a \\", "a > b", "```", "\r "]
const endings: List<Text> = ["\n", "\n", "\r\n", "\r\r\n"]

fn any_line(edit rng: random.Rng) -> Text {
  one_of(edit rng, starts) + one_of(edit rng, words) + one_of(edit rng, endings)
}

fn any_transcript(edit rng: random.Rng) -> Text {
  margin = one_of(edit rng, ["", " ", "\t "])
  var text = one_of(edit rng, ["", "\u{feff}"])
  for _ in 0..rng.below(12) {
    text.add(if rng.below(12) == 0 { one_of(edit rng, ["", " ", "\u{feff}"]) } else { margin })
    text.add(any_line(edit rng))
  }

  text
}

fn renumbered(exchanges: [Exchange], by: Int) -> List<List<Line>> {
  exchanges.map(exchange => exchange.lines.map(line => Line { ..line, number: line.number + by }))
}

fn is_same_when_fenced(splitter: Splitter, contents: Str) -> Bool {
  fence = "`".repeat(contents.count("`") + 3)
  alone = splitter.split(contents)
  var documents: List<Text> = ["{fence}\n{contents}", "\u{feff}  {fence}sh\r\n{contents}"]
  if contents.ends_with("\n") { documents.push("{fence}\n{contents}{fence}") }

  documents.all(text => {
    document = splitter.split_document(text)
    renumbered(document.exchanges(), 0) == renumbered(alone.exchanges(), 1)
  })
}

test "one fenced block gives the same exchanges as its contents alone" (seed: u64) {
  var rng = random.new(seed)
  splitter = Splitter(programs(each("<text>> ", "  % ")))
  for _ in 0..10 {
    expect is_same_when_fenced(splitter, any_transcript(edit rng))
  }
}

test "that holds whatever the contents are" (before: Text, after: Text) {
  expect is_same_when_fenced(Splitter(programs("<text>> ")), "{before}\n$ {after}")
}

test "what's written between blocks, or in one that isn't listed, changes no exchange" (seed: u64) {
  var rng = random.new(seed), quiet = "", noisy = ""
  for _ in 0..8 {
    block = "````sh\n{any_transcript(edit rng)}\n````\n"
    quiet.add("{block}Then:\n````text\nNothing\n````\n")

    remark = any_line(edit rng).trim_start_chars(ascii_set(" `"))
    noisy.add("{block}{remark}````text\n{any_line(edit rng)}````\n")
  }

  splitter = Splitter(programs("<text>> "))
  plain = splitter.split_document(quiet, ["sh"])
  changed = splitter.split_document(noisy, ["sh"])
  expect renumbered(changed.exchanges(), 0) == renumbered(plain.exchanges(), 0)
}

// Makes the lines a list item, as Markdown does: the first has the marker, and the rest line up.
fn as_item(lines: [Text], marker: Str) -> List<Text> {
  [marker + lines[0]] + lines[1..].map(line => " ".repeat(marker.size) + line)
}

test "a block in any depth of list gives the same commands and output as outside it" (seed: u64) {
  var rng = random.new(seed), flat = "", listed = ""
  for _ in 0..8 {
    var block: List<Text> = ["````" + one_of(edit rng, ["", "sh", "text"])]
    for _ in 0..rng.below(5) {
      block.push(one_of(edit rng, starts) + one_of(edit rng, words))
    }

    block.push("````")

    prose = "\n$ 5 a month\n"
    flat.add(block.join("\n") + prose)
    for _ in 0..rng.below(4) {
      marker = one_of(edit rng, ["-", "+", "*", "{rng.below(200)}.", "{rng.below(20)})"])
      block = as_item(block, marker + one_of(edit rng, [" ", " ", "   ", "\t"]))
    }

    listed.add(block.join("\n") + prose)
  }

  splitter = Splitter(programs("db> "))
  expect summaries(splitter, listed) == summaries(splitter, flat)
  expect not summaries(splitter, listed).any(found => found.contains("a month"))
}

fn summaries(splitter: Splitter, text: Str) -> List<Text> {
  splitter.split_document(text, ["sh"]).exchanges().map(exchange => {
    "{exchange.line_number()} {exchange.program()} {exchange.command()}\n{exchange.output()}"
  })
}
