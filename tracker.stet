// Decides what each line is, while it follows which program is running.

part proofs/tracker

import ./pattern { Pattern }
import ./program { Rules }
import ./prompt_choice

pub type Kind = command | continuation | output | comment

// What could carry the latest command on to the next line.
type Carry =
  // There's no command yet, or it has ended.
  | nothing
  // The line before was part of the command, so a continuation prompt would add to it.
  | prompt
  // The command's last line ended with a line joiner. If all of its lines have, `unfinished` is the
  // command so far, unwrapped. If not, it's none, since the command has asked for its moves.
  | joiner(unfinished: Text?)

// A program that has been entered and not yet left.
type Level {
  program: Size,
  // The depths that it can return to, innermost first. Only the innermost level of each program is
  // listed, so a line takes no longer to read when the nesting is deep.
  ways_out: List<Size>,
}

// Where a prompt puts the session: at a depth that's already open, or in a new program.
type Move = to_depth(Size) | enter(Size)

// What a line turned out to be. The sizes are those of its prompt.
type Reading = command(Move, Size) | continuation(Size) | output | comment

type PromptKind = main(Move) | continuation

// A prompt that fits the line, and the patterns that it's one of.
type Guess { kind: PromptKind, size: Size, prompts: [Pattern] }

// A block's first command. If the nesting starts afresh, its move is made by a new tracker.
type FirstCommand { move: Move, prompt_size: Size, is_afresh: Bool }

pub type Tracker {
  pub readonly programs: [Rules],
  levels: List<Level> = [Level { program: 0, ways_out: [] }],
  carry: Carry = :nothing,
  // The moves that the latest command asked for.
  announced: List<Move> = [],
  pub readonly has_seen_command: Bool = false,
}
  claim not @levels.is_empty()
  claim if @carry is :joiner(some(_)) { @has_seen_command and @announced.is_empty() }
  claim every depth, level in @levels {
    level.program < @programs.size and every way in level.ways_out { way < depth }
  }
  claim every move in @announced { move.is_within(@levels.size, @programs.size) }

spec fn Move.is_within(self, level_count: Int, program_count: Int) -> Bool {
  match self {
    :to_depth(depth) => depth < level_count
    :enter(index) => index < program_count
  }
}

// The first program is the outermost.
pub fn Tracker.new(programs: [Rules]) -> Tracker {
  require not programs.is_empty()

  Tracker { programs }
}

pub fn Tracker.depth(self) -> Size { @levels.size - 1 }

// Returns the running program's index.
pub fn Tracker.program(self) -> Size { @levels[@depth()].program }

// Whether all of a line's prompt is cut off, and nothing else is, if it's cut after `size` bytes.
pub spec fn is_cut_at_prompt(rules: Rules, line: [u8], kind: Kind, size: Int) -> Bool {
  match kind {
    :command => rules.has_main_prompt(line) and prompt_choice.is_prompt(rules.prompts, line, size)
    :continuation if rules.has_continuation_prompt(line) =>
      prompt_choice.is_prompt(rules.continuations, line, size)
    :continuation => size == 0 and not rules.has_main_prompt(line)
    :output | :comment => size == 0
  }
}

// Reads the next line. Returns its class, and the size of its prompt.
pub fn Tracker.read(edit self, line: Str) -> (Kind, Size) {
  claim @is_after_command() == (result.0 is :command | :continuation or @is_after_joiner())
  claim if result.0 is :continuation { (old self).is_after_command() }

  claim @programs == old @programs and is_cut_at_prompt(@running(), line, result.0, result.1)

  // Only a command line changes the program.
  claim result.0 is :command or (@levels == old @levels and not @running().has_main_prompt(line))

  // A command asks for another program once no joiner carries it on.
  claim if result.0 is :command {
    @has_noted(program.unwrapped([], line[result.1..], @is_after_joiner()))
  } else if result.0 is :comment {
    @announced == old @announced and @unfinished() == (old self).unfinished()
  } else if (old self).unfinished() is some(so_far) {
    @has_noted(program.unwrapped(so_far, line[result.1..], @is_after_joiner()))
  } else {
    @announced == old @announced and @unfinished() is none
  }

  // A continuation prompt continues a command line, and is output anywhere else, unless the latest
  // command asked for a program whose main prompt it is, or it runs past another prompt.
  claim if (old self).running().has_continuation_prompt(line) {
    match result.0 {
      :continuation => (old self).is_after_command()
      :output | :comment => not (old self).is_after_command()
      :command =>
        (old self).awaits(@program()) or (old self).running().runs_past_any_of(@programs, line)
    }
  }

  // No pattern reaches past the running program's prompt, into what was typed.
  claim if result.0 is :command {
    not (old self).running().is_run_past_by(@running().prompts, line)
  }

  // A line joiner carries a command on, and nothing else does without a prompt.
  claim @is_after_joiner()
    == if result.0 is :comment {
      (old self).is_after_joiner()
    } else {
      result.0 is not :output and @running().joins_next_line_spec(line.bytes[result.1..])
    }

  claim if (old self).is_after_joiner() {
    result.0 is not :output
  } else {
    result.0 is not :continuation or @running().has_continuation_prompt(line)
  }

  // A line is a comment if it has the marker and no prompt.
  claim if (old self).running().has_comment_marker_spec(line) {
    result.0 is :comment | :command
      or (result.0 is :continuation and @running().has_continuation_prompt(line))
  } else {
    result.0 is not :comment
  }

  // A command is typed into a program that's open, or asked for, or needs no start. It opens no
  // other.
  claim @has_seen_command == (old @has_seen_command or result.0 is :command)
  claim (old self).is_open(@program())
    or (old self).awaits(@program())
    or not old @has_seen_command
    or @running().started_by.is_empty()
  claim every index in 0..@programs.size {
    if @is_open(index) { index == @program() or (old self).is_open(index) }
  }

  match @reading_of(line) {
    :command(move, size) => {
      @begin_command(move, line[size..])
      (:command, size)
    }
    :continuation(size) => {
      so_far = if edit @carry is :joiner(unfinished) { unfinished.take() } else { none }
      @note_typing(line[size..], so_far)
      (:continuation, size)
    }
    :output => {
      @carry = :nothing
      (:output, 0)
    }
    // It may be real output, so only a joiner carries a command past it.
    :comment => {
      if @carry is :prompt { @carry = :nothing }
      (:comment, 0)
    }
  }
}

// Whether the line has a main prompt that could be a block's first.
pub fn Tracker.could_come_first(self, line: Str) -> Bool { @first_command(line) is not none }

// Reads a line of a block that has had no command yet. If it's one, returns the size of its prompt.
// Otherwise it's prose, and changes nothing.
pub fn Tracker.read_first(edit self, line: Str) -> Size? {
  claim (result is not none) == (old self).could_come_first(line)
  claim if result is none { identical(self, old self) }
  claim @programs == old @programs
  claim if result is some(size) {
    line.is_boundary(size)
      and is_cut_at_prompt(@running(), line, :command, size)
      and @has_seen_command
      and @is_after_command()
      and @is_after_joiner() == @running().joins_next_line_spec(line.bytes[size..])
      and @has_noted(program.unwrapped([], line[size..], @is_after_joiner()))
  }

  // It opens no program but its own, and the outermost.
  claim every index in 1..@programs.size {
    if @is_open(index) { index == @program() or (old self).is_open(index) }
  }

  first = try @first_command(line)
  if first.is_afresh { self = Tracker(@programs) }
  @begin_command(first.move, line[first.prompt_size..])
  first.prompt_size
}

// No command goes on past its block, and one that's cut off after a joiner never ran.
pub fn Tracker.end_block(edit self) {
  claim @programs == old @programs and @levels == old @levels and not @is_after_command()
  claim @announced == if (old self).is_after_joiner() { [] } else { old @announced }

  if @carry is :joiner(_) { @announced.clear() }
  @carry = :nothing
}

pub spec fn Tracker.is_after_command(self) -> Bool { @carry is not :nothing }

pub spec fn Tracker.is_after_joiner(self) -> Bool { @carry is :joiner(_) }

pub spec fn Tracker.unfinished(self) -> Text? {
  if @carry is :joiner(so_far) { so_far } else { none }
}

pub spec fn Tracker.running(self) -> Rules { @programs[@program()] }

// Whether the program with this index has been entered and not yet left.
pub spec fn Tracker.is_open(self, index: Int) -> Bool {
  any level in @levels { level.program == index }
}

// Whether the latest command asked for a move to the program with this index.
pub spec fn Tracker.awaits(self, index: Int) -> Bool {
  any move in @announced { @program_after(move) == index }
}

// Whether this command accounts for each move that's awaited.
pub spec fn Tracker.awaits_what_was_asked(self, command: [u8]) -> Bool {
  every move in @announced { @is_asked_by(move, command) }
}

// Whether this is the command so far, if a joiner carries it on, or else the one that has asked.
pub spec fn Tracker.has_noted(self, command: [u8]) -> Bool {
  @awaits_what_was_asked(command)
    and if @unfinished() is some(so_far) { so_far == command } else { not @is_after_joiner() }
}

spec fn Tracker.is_asked_by(self, move: Move, command: [u8]) -> Bool {
  match move {
    :to_depth(_) => @running().is_ended_by_spec(command)
    :enter(index) => index < @programs.size and @programs[index].is_started_by_spec(command)
  }
}

fn Tracker.begin_command(edit self, move: Move, typed: Str) {
  proved require move.is_within(@levels.size, @programs.size)

  @go(move)
  @has_seen_command = true
  @note_typing(typed, so_far: "")
}

// Takes in a line of a command. `so_far` is none if the command has already asked for its moves.
fn Tracker.note_typing(edit self, typed: Str, take so_far: Text?) {
  proved require so_far is none or (@has_seen_command and @announced.is_empty())

  is_joined = @programs[@program()].joins_next_line(typed)
  @carry = if is_joined { :joiner(none) } else { :prompt }

  var command = take so_far else return
  program.add_unwrapped(edit command, typed, is_joined)
  if is_joined { @carry = :joiner(command) } else { @announced = @moves_announced_by(command) }
}

fn Tracker.reading_of(self, line: Str) -> Reading {
  claim @is_right_reading(result, line)

  guesses = @guesses(line)
  if winner(guesses, line) is some(at) {
    guess = guesses[at]
    if guess.kind is :main(move) { return :command(move, guess.size) }

    // With no command to carry on, a continuation prompt is just text.
    if @carry is not :nothing { return :continuation(guess.size) }
  }

  if @programs[@program()].has_comment_marker(line) { return :comment }

  // This comes last, so that a stray joiner can't pull the next prompt into its command.
  if @carry is :joiner(_) { :continuation(0) } else { :output }
}

// A block's first prompt is one that could come next, or else one that could begin a transcript.
fn Tracker.first_command(self, line: Str) -> FirstCommand? {
  claim if result is some(first) {
    (if first.is_afresh { Tracker(@programs) } else { self }).leads_to_prompt(first, line)
  }

  var guesses = @guesses(line)
  carried_over = guesses.size

  // If the line could begin a transcript, all of a fresh tracker's guesses count, since none may be
  // run past. If it couldn't, they have no say. Otherwise the outermost program's continuation
  // prompt, which can't come next, could rule out the running program's prompt for running past it.
  fresh = Tracker(@programs)
  afresh = fresh.guesses(line)
  if winner(afresh, line) is some(first) and afresh[first].kind is :main(_) {
    guesses.append(afresh)
  }

  at = try winner(guesses, line)
  :main(move) = guesses[at].kind else return none
  FirstCommand { move, prompt_size: guesses[at].size, is_afresh: at >= carried_over }
}

// Returns a guess for each prompt that could come next and matches the line, the likeliest first.
// The running program's continuation prompt is among them even if there's no command to carry on,
// so that a stray one isn't taken for a main prompt.
fn Tracker.guesses(self, line: Str) -> List<Guess> {
  claim (every guess in result { @is_sound(guess, line) }) and @has_own_prompts(result, line)

  // This comes before continuation prompts, since Node's "> " looks like the shell's. A command
  // that a joiner carries on hasn't run yet.
  var guesses = if @carry is :joiner(_) { [] } else { @guesses_after(@announced, line) }

  running = @programs[@program()]
  if running.continuation_prompt(line) is some(size) {
    guesses.push(Guess { kind: :continuation, size, prompts: running.continuations })
  }

  guesses.append(@guesses_after(@unannounced_moves(), line))
  guesses
}

// Reads the line as a command of each program that a move leads to, if it has that one's prompt.
fn Tracker.guesses_after(self, moves: [Move], line: Str) -> List<Guess> {
  from self
  proved require every move in moves { move.is_within(@levels.size, @programs.size) }
  claim @are_guesses_after(result, moves, line)

  var guesses = List<Guess>()
  for at, move in moves {
    // The guesses so far are those of the moves that have been tried.
    invariant @are_guesses_after(guesses, moves[..at], line)

    rules = @programs[@program_after(move)]
    size = rules.main_prompt(line) else continue
    guesses.push(Guess { kind: :main(move), size, prompts: rules.prompts })
  }

  guesses
}

// Returns the index of the first guess that runs past none of the others.
inline fn winner(guesses: [Guess], line: Str) -> Size? {
  claim (result is none) == guesses.is_empty()
  claim if result is some(at) { is_winner(guesses, at, line) }

  proof one_runs_past_none(guesses, line)

  // Most lines have one guess at most, which saves matching it against itself.
  guesses.find_where(guess => guesses.size == 1 or not guess.runs_past_any(guesses, line))
}

// Whether the guess's prompt takes in all of another's, and some of the command after it.
fn Guess.runs_past_any(self, all: [Guess], line: Str) -> Bool {
  claim result == any other in all {
    prompt_choice.all_run_past_spec(@prompts, other.prompts, line)
  }

  all.any(other => prompt_choice.all_run_past(@prompts, other.prompts, line))
}

fn Tracker.moves_announced_by(self, command: Str) -> List<Move> {
  claim every move in result {
    move.is_within(@levels.size, @programs.size) and @is_asked_by(move, command)
  }

  running = @program()
  var moves = List<Move>()
  if @programs[running].is_ended_by(command) {
    for depth in @levels[@depth()].ways_out { moves.push(:to_depth(depth)) }
  }

  for index, rules in @programs {
    if (index != running or rules.starts_itself) and rules.is_started_by(command) {
      moves.push(:enter(index))
    }
  }

  moves
}

spec fn Tracker.needs_no_command(self, move: Move) -> Bool {
  if move is :enter(index) {
    not @has_seen_command or (index < @programs.size and @programs[index].started_by.is_empty())
  }
}

// Returns the moves that need no command, the likeliest first.
fn Tracker.unannounced_moves(self) -> List<Move> {
  claim result.has(:to_depth(@depth()))
  claim every move in result {
    move.is_within(@levels.size, @programs.size) and @needs_no_command(move)
  }

  var moves: List<Move> = [:to_depth(@depth())]

  // Ctrl-D and a crash leave no command in the transcript.
  if not @programs[@program()].needs_exit {
    for depth in @levels[@depth()].ways_out { moves.push(:to_depth(depth)) }
  }

  // A transcript may begin inside any program.
  for index in 1..@programs.size {
    if not @has_seen_command or @programs[index].started_by.is_empty() { moves.push(:enter(index)) }
  }

  moves
}

fn Tracker.program_after(self, move: Move) -> Size {
  proved require move.is_within(@levels.size, @programs.size)

  match move {
    :to_depth(depth) => @levels[depth].program
    :enter(index) => index
  }
}

// Makes a move, which uses up those that were announced.
fn Tracker.go(edit self, move: Move) {
  proved require move.is_within(@levels.size, @programs.size)

  @announced.clear()
  match move {
    :to_depth(depth) => @levels.truncate(depth + 1)
    :enter(program) => @levels.push(Level { program, ways_out: @ways_back() })
  }
}

// Returns the ways out of a program that's entered now.
fn Tracker.ways_back(self) -> List<Size> {
  running = @program()
  var ways: List<Size> = [@depth()]
  if @programs[running].needs_exit { return ways }
  for depth in @levels[@depth()].ways_out {
    if @levels[depth].program != running { ways.push(depth) }
  }

  ways
}
