// What one line of text means, by the layout in README.md. The parser is proved to agree with this,
// so it mustn't share any of the parser's helpers.

import ./layout { Line, Problem, State }

// This is a Line or a Problem, without the limits that code has on the size of a text.
pub spec type Meaning =
  | blank
  | dump(label: Text)
  | thread(id: Text, state: State, name: Text)
  | main
  | at(frame: Text)
  | holds(lock: Text)
  | waits(lock: Text)
  | end
  | bad(Problem)

pub spec fn of_line(line: Line) -> Meaning {
  match line {
    :blank => :blank
    :dump(label) => :dump(label)
    :thread(heading) => :thread(heading.id, heading.state, heading.name)
    :main => :main
    :at(frame) => :at(frame)
    :holds(lock) => :holds(lock)
    :waits(lock) => :waits(lock)
    :end => :end
  }
}

pub spec fn of_text(line: [u8]) -> Meaning {
  opaque
  if line.has(0) { return :bad(:nul_byte) }

  text = (if line.starts_with([0xef, 0xbb, 0xbf]) { line[3..] } else { line }).trim()
  if text.size == 0 or text[0] == '#' { return :blank }

  keyword = first_word(text)
  rest = after_first_word(text)
  if keyword == "dump" { return :dump(rest.utf8_lossy()) }
  if keyword == "thread" { return of_heading(rest) }
  if keyword == "main" {
    return if rest.size == 0 { :main } else { :bad(:extra_text) }
  }

  if keyword == "end" {
    return if rest.size == 0 { :end } else { :bad(:extra_text) }
  }

  if keyword == "at" {
    return :at(value(rest) catch problem { return :bad(problem) })
  }

  if keyword != "holds" and keyword != "waits" { return :bad(:unknown_keyword) }

  if after_first_word(rest).size > 0 { return :bad(:extra_text) }
  lock = value(first_word(rest)) catch problem { return :bad(problem) }
  if keyword == "holds" { :holds(lock) } else { :waits(lock) }
}

pub spec fn of_heading(text: [u8]) -> Meaning {
  id = value(first_word(text)) catch problem { return :bad(problem) }
  state = value(first_word(after_first_word(text))) catch problem { return :bad(problem) }
  name = after_first_word(after_first_word(text)).utf8_lossy()
  if state == "running" { return :thread(id, :running, name) }
  if state == "blocked" { return :thread(id, :blocked, name) }
  if state == "idle" { return :thread(id, :idle, name) }
  :bad(:unknown_state)
}

spec fn value(bytes: [u8]) -> Text fails Problem {
  if bytes.size == 0 { fail :missing_value }
  bytes.utf8() else fail :not_utf8
}

pub spec fn first_word(text: [u8]) -> [u8] {
  text[..text.find_where(byte => byte == ' ' or byte == '\t') else text.size]
}

pub spec fn after_first_word(text: [u8]) -> [u8] {
  rest = text[first_word(text).size..]
  rest[rest.find_where(byte => byte != ' ' and byte != '\t') else rest.size..]
}
