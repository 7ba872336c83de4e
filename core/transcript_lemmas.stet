// What more text does to a transcript.

part of transcript

pub proof fn half_a_line_is_kept(text: [u8], more: [u8]) {
  require not more.has('\n')
  claim whole_lines(text + more) == whole_lines(text)
  claim last_line(text + more) == last_line(text) + more
  decreases text.size

  if text.find('\n') is some(at) {
    prove text == text[..at] + ['\n'] + text[at + 1..]
    prove text + more == text[..at] + ['\n'] + (text[at + 1..] + more)
    parts_join(text[..at], '\n', text[at + 1..])
    parts_join(text[..at], '\n', text[at + 1..] + more)
    half_a_line_is_kept(text[at + 1..], more)
  } else {
    parts_one(text, '\n')
    parts_one(text + more, '\n')
  }
}

pub proof fn a_break_ends_the_line(text: [u8], more: [u8]) {
  require not more.has('\n')
  claim so_far(text + more + ['\n']) == so_far(text).after(meaning.of_text(last_line(text) + more))
  claim last_line(text + more + ['\n']).size == 0

  half_a_line_is_kept(text, more)
  prove whole_lines(text + more + ['\n'])
    == whole_lines(text) + [meaning.of_text(last_line(text) + more)]
}

proof fn passages_are_runs(lines: [Meaning]) {
  spec now = of_lines(lines)
  claim now.line_count == lines.size
  claim if now.open is some(passage) {
    not now.is_skipping
      and is_run(lines, passage)
      and passage.number + passage.lines.size == lines.size
  }

  claim every outcome in now.outcomes {
    if outcome is :dump(passage, is_cut_short) {
      is_one_dump(lines, passage, is_cut_short) and passage.number + passage.lines.size < lines.size
    }
  }

  if lines.size > 0 { passages_are_runs(lines[..lines.size - 1]) }
}

proof fn dumps_are_counted(lines: [Meaning]) {
  spec now = of_lines(lines).closed(is_cut_short: true, clash: none)
  claim now.outcomes.count(outcome => outcome is :dump(_, _))
    == lines.count(line => line is :dump(_))

  if lines.size > 0 { dumps_are_counted(lines[..lines.size - 1]) }
}
