// What more text does to a transcript.

part of transcript

pub proof fn half_a_line_is_kept(text: [u8], more: [u8]) {
  require not more.has('\n')
  claim whole_lines(text + more) == whole_lines(text)
  claim last_line(text + more) == last_line(text) + more
  decreases text.size

  if text.find('\n') is some(at) {
    prove text == text[..at] + ['\n'] + text[at + 1..]
    prove text + more == text[..at] + ['\n'] + (text[at + 1..] + more)
    parts_join(text[..at], '\n', text[at + 1..])
    parts_join(text[..at], '\n', text[at + 1..] + more)
    half_a_line_is_kept(text[at + 1..], more)
  } else {
    parts_one(text, '\n')
    parts_one(text + more, '\n')
  }
}

pub proof fn a_break_ends_the_line(text: [u8], more: [u8]) {
  require not more.has('\n')
  claim so_far(text + more + ['\n']) == so_far(text).after(meaning.of_text(last_line(text) + more))
  claim last_line(text + more + ['\n']).size == 0

  half_a_line_is_kept(text, more)
  parts_join(text + more, '\n', [])
  prove whole_lines(text + more + ['\n'])
    == whole_lines(text) + [meaning.of_text(last_line(text) + more)]
}
