// Decides what each line is, while it follows which program is running.

import ./pattern
import ./program { Rules }

pub type Kind = command | continuation | output

// What the line before was. A joined command is a command line that ended with a line joiner.
type Previous = output | command | joined_command

// A program that has been entered and not yet left.
type Level {
  program: Size,
  // The depths that it can return to, innermost first. Only the innermost level of each program is
  // listed, so a line takes no longer to read when the nesting is deep.
  ways_out: List<Size>,
}

// Where a prompt puts the session: at a depth that's already open, or in a new program.
type Move = to_depth(Size) | enter(Size)

pub type Tracker {
  programs: [Rules],
  levels: List<Level> = [Level { program: 0, ways_out: [] }],
  previous: Previous = :output,
  // The moves that the latest command asked for.
  announced: List<Move> = [],
  has_seen_command: Bool = false,
}

// The first program is the outermost.
pub fn Tracker.new(programs: [Rules]) -> Tracker { Tracker { programs } }

pub fn Tracker.depth(self) -> Size { @levels.size - 1 }

// Returns the running program's index.
pub fn Tracker.program(self) -> Size { @levels[@depth()].program }

// Reads the next line. Returns its class, and the size of its prompt.
pub fn Tracker.read(edit self, line: Str) -> (Kind, Size) {
  (kind, prompt_size) = @classify(line)
  typed = line[prompt_size..]
  if kind is :command {
    @announced = @moves_announced_by(typed)
    @has_seen_command = true
  }

  @previous = if kind is :output {
    :output
  } else if @programs[@program()].joins_next_line(typed) {
    :joined_command
  } else {
    :command
  }

  (kind, prompt_size)
}

fn Tracker.classify(edit self, line: Str) -> (Kind, Size) {
  continuation = pattern.prompt_size(@programs[@program()].continuations, line)
  if @previous is :joined_command and continuation is some(size) { return (:continuation, size) }

  // This comes before continuation prompts, since Node's "> " looks like the shell's.
  for move in copy @announced {
    if @try_move(move, line) is some(size) { return (:command, size) }
  }

  if continuation is some(size) {
    return if @previous is :output { (:output, 0) } else { (:continuation, size) }
  }

  if @try_unannounced_moves(line) is some(size) { return (:command, size) }

  // This comes last, so that a stray joiner can't pull the next prompt into its command.
  (if @previous is :joined_command { :continuation } else { :output }, 0)
}

fn Tracker.moves_announced_by(self, command: Str) -> List<Move> {
  running = @program()
  var moves = List<Move>()
  if @programs[running].is_ended_by(command) {
    for depth in @levels[@depth()].ways_out { moves.push(:to_depth(depth)) }
  }

  for index, rules in @programs {
    if (index != running or rules.starts_itself) and rules.is_started_by(command) {
      moves.push(:enter(index))
    }
  }

  moves
}

fn Tracker.try_unannounced_moves(edit self, line: Str) -> Size? {
  if @try_move(:to_depth(@depth()), line) is some(size) { return size }

  // Ctrl-D and a crash leave no command in the transcript.
  if not @programs[@program()].needs_exit {
    for depth in copy @levels[@depth()].ways_out {
      if @try_move(:to_depth(depth), line) is some(size) { return size }
    }
  }

  // A transcript may begin inside any program.
  for index in 1..@programs.size {
    if not @has_seen_command or @programs[index].started_by.is_empty() {
      if @try_move(:enter(index), line) is some(size) { return size }
    }
  }

  none
}

// Makes the move if the line has the prompt that it leads to, and returns that prompt's size.
fn Tracker.try_move(edit self, move: Move, line: Str) -> Size? {
  program = match move {
    :to_depth(depth) => @levels[depth].program
    :enter(index) => index
  }

  size = try pattern.prompt_size(@programs[program].prompts, line)
  match move {
    :to_depth(depth) => @levels.truncate(depth + 1)
    :enter(_) => @enter(program)
  }

  size
}

fn Tracker.enter(edit self, program: Size) {
  parent = @program()
  var ways_out: List<Size> = [@depth()]
  if not @programs[parent].needs_exit {
    ways_out.append(@levels[@depth()].ways_out.filter(depth => @levels[depth].program != parent))
  }

  @levels.push(Level { program, ways_out })
}
