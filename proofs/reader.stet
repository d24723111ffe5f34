// How a tracker's state follows from the lines that it has read, and why those make up the text.

part of reader

spec fn remembers(tracker: Tracker, lines: [Line]) -> Bool {
  tracker.running().name == classes.running_after(lines, tracker.programs)
    and tracker.is_after_command() == classes.may_go_on(lines, tracker.running())
    and (if tracker.is_after_command() { follows_typing(lines, lines.size) })
    and tracker.is_after_joiner() == classes.ends_with_joiner(lines, tracker.running())
    and tracker.has_seen_command == (classes.latest_command(lines, tracker.programs) is not none)
    and (tracker.unfinished() is not none) == classes.is_unfinished(lines, tracker.programs)
    and opened_only_by(tracker, lines)
    and if classes.latest_command(lines, tracker.programs) is some(command) {
      tracker.awaits_what_was_asked(command)
        and if tracker.unfinished() is some(so_far) { so_far == command }
    } else {
      every index in 0..tracker.programs.size { not tracker.awaits(index) }
    }
}

proof fn pasted_alike(lines: [Line], all: [Str]) {
  require lines.size == all.size, every at, line in lines { line.pasted() == all[at] }
  decreases lines.size
  claim lines.flat_map(line => line.pasted()) == all.flat_map(line => line.bytes)

  if lines.size > 0 { pasted_alike(lines[..lines.size - 1], all[..all.size - 1]) }
}
