// What a guess at a line's prompt says, and why one of them always stands.

part of tracker

// What `read` needs to know of the reading that's chosen.
spec fn Tracker.is_right_reading(self, reading: Reading, line: [u8]) -> Bool {
  running = @running()
  match reading {
    :command(move, size) => move.is_within(@levels.size, @programs.size)
      and @is_sound(
        Guess { kind: :main(move), size, prompts: @programs[@program_after(move)].prompts },
        line,
      )
      and not running.is_run_past_by(@programs[@program_after(move)].prompts, line)
      and if running.has_continuation_prompt(line) {
        @announced.has(move) or running.runs_past_any_of(@programs, line)
      }
    :continuation(size) => line.is_boundary(size)
      and is_cut_at_prompt(running, line, :continuation, size)
      and if running.has_continuation_prompt(line) {
        @is_after_command()
      } else {
        @is_after_joiner() and not running.has_comment_marker_spec(line)
      }
    :output => not running.has_main_prompt(line)
      and not @is_after_joiner()
      and not (@is_after_command() and running.has_continuation_prompt(line))
      and not running.has_comment_marker_spec(line)
    :comment => not running.has_main_prompt(line)
      and not (@is_after_command() and running.has_continuation_prompt(line))
      and running.has_comment_marker_spec(line)
  }
}

// Whether the line has the guess's prompt, and that's the running program's or could come next.
spec fn Tracker.is_sound(self, guess: Guess, line: [u8]) -> Bool {
  match guess.kind {
    :main(move) => @is_command(guess, line) and (@announced.has(move) or @needs_no_command(move))
    :continuation => @is_continuation(guess, line)
      and prompt_choice.is_prompt(guess.prompts, line, guess.size)
      and line.is_boundary(guess.size)
  }
}

// Whether the guess is of a main prompt of the program that its move leads to.
spec fn Tracker.is_command(self, guess: Guess, line: [u8]) -> Bool {
  guess.kind is :main(move)
    and move.is_within(@levels.size, @programs.size)
    and identical(guess.prompts, @programs[@program_after(move)].prompts[..])
    and is_cut_at_prompt(@programs[@program_after(move)], line, :command, guess.size)
    and line.is_boundary(guess.size)
}

// Whether the move can be made, and the line has that program's prompt.
spec fn Tracker.leads_to_prompt(self, first: FirstCommand, line: [u8]) -> Bool {
  first.move.is_within(@levels.size, @programs.size)
    and is_cut_at_prompt(@programs[@program_after(first.move)], line, :command, first.prompt_size)
    and line.is_boundary(first.prompt_size)
}

// Whether these guesses come from these moves, and don't leave out the running program's prompt.
spec fn Tracker.are_guesses_after(self, guesses: [Guess], moves: [Move], line: [u8]) -> Bool {
  (every guess in guesses {
    @is_command(guess, line) and guess.kind is :main(move) and moves.has(move)
  })
    and if moves.has(:to_depth(@depth())) and @running().has_main_prompt(line) {
      any guess in guesses { identical(guess.prompts, @running().prompts[..]) }
    }
}

// Whether the guess is of the running program's continuation prompt.
spec fn Tracker.is_continuation(self, guess: Guess, line: [u8]) -> Bool {
  guess.kind is :continuation
    and @running().has_continuation_prompt(line)
    and identical(guess.prompts, @running().continuations[..])
}

// Whether the running program's own prompts are among the guesses, and only a move that was asked
// for comes before its continuation prompt.
spec fn Tracker.has_own_prompts(self, guesses: [Guess], line: [u8]) -> Bool {
  (if @running().has_main_prompt(line) {
    any guess in guesses { identical(guess.prompts, @running().prompts[..]) }
  })
    and if @running().has_continuation_prompt(line) {
      any at, guess in guesses {
        @is_continuation(guess, line) and every earlier in guesses[..at] {
          earlier.kind is :main(move) and @announced.has(move)
        }
      }
    }
}

spec fn is_winner(guesses: [Guess], at: Int, line: [u8]) -> Bool {
  0 <= at < guesses.size and every tried in 0..=at {
    (tried < at) == any other in guesses {
      prompt_choice.all_run_past_spec(guesses[tried].prompts, other.prompts, line)
    }
  }
}

// The guess whose prompt ends first is always left.
proof fn one_runs_past_none(guesses: [Guess], line: [u8]) {
  require guesses.size <= Size.max_items()
  claim guesses.is_empty() or any guess in guesses {
    every other in guesses {
      not prompt_choice.all_run_past_spec(guess.prompts, other.prompts, line)
    }
  }

  claim every guess in guesses {
    not prompt_choice.all_run_past_spec(guess.prompts, guess.prompts, line)
  }

  spec first = guesses.min_by(guess => prompt_choice.first_end(guess.prompts, line, 0))
}
