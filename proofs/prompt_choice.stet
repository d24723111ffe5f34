// Why some prompt is always left to choose.

part of prompt_choice

// The first place, at or after `from`, where one of these prompts ends. It's past the line if none
// does.
pub spec fn first_end(prompts: [Pattern], line: [u8], from: Int) -> Int {
  require from >= 0
  decreases line.size + 1 - from
  claim result >= from
  claim result > line.size or any prompt in prompts { prompt.is_prompt_of(line, result) }
  claim every prompt in prompts {
    every size in from..min(result, line.size + 1) { not prompt.is_prompt_of(line, size) }
  }

  if from > line.size or any prompt in prompts { prompt.is_prompt_of(line, from) } { return from }
  first_end(prompts, line, from + 1)
}

// Nothing supersedes the prompt with the longest source, so one is always left.
proof fn longest_counts(prompts: [Pattern], line: [u8]) {
  require prompts.size <= Size.max_items()
  claim has_prompt(prompts, line) == any prompt in prompts { counts(prompt, prompts, line) }

  spec longest = prompts.max_by(prompt => if prompt.begins(line) { prompt.source.size } else { -1 })
}
