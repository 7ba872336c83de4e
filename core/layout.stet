// Parses one line of the layout that README.md documents.

import json { Json }
import ./meaning

pub type State = running | blocked | idle
pub State is Json

// What a `thread` line says.
pub data Heading { id: Text, state: State, name: Text }

pub type Line =
  | blank
  | dump(label: Text)
  | thread(Heading)
  | main
  | at(frame: Text)
  | holds(lock: Text)
  | waits(lock: Text)
  | end

// Why a line was refused.
pub table Problem | message: Str {
  unknown_keyword | "the line doesn't begin with a known keyword"
  unknown_state   | "a thread's state is running, blocked or idle"
  missing_value   | "a value is missing"
  extra_text      | "there is extra text at the end of the line"
  not_utf8        | "an id, a lock or a frame isn't valid UTF-8"
  nul_byte        | "the line has a NUL byte, which a crash may have left where text was"
  outside_dump    | "the line isn't inside a dump"
  outside_thread  | "the line comes before the dump's first thread"
  repeated_id     | "the dump already has a thread with this id"
  second_main     | "the dump already has a main thread"
  second_wait     | "the thread already waits for a lock"
  unfinished      | "the upload stops in the middle of this line"
}

pub Problem is Json

const spaces = ascii_set(" \t")
const byte_order_mark = "\u{feff}"

pub fn parse(line: [u8]) -> Line fails Problem {
  claim if succeeds { meaning.of_text(line) == meaning.of_line(result) }
  claim if fails problem { meaning.of_text(line) == :bad(problem) }

  // A crash may leave NULs over any number of lines, so even a comment could hide a `dump`.
  if line.has(0) { fail :nul_byte }

  text = (line.strip_prefix(byte_order_mark) else line).trim()
  if text.is_empty() or text.starts_with("#") { return :blank }

  (keyword, rest) = split_word(text)
  match keyword {
    "at" => :at(exact_text(rest))
    "thread" => :thread(parse_heading(rest))
    "holds" => :holds(only_word(rest))
    "waits" => :waits(only_word(rest))
    "dump" => :dump(rest.utf8_lossy())
    "main" if rest.is_empty() => :main
    "end" if rest.is_empty() => :end
    "main" | "end" => fail :extra_text
    else => fail :unknown_keyword
  }
}

// Whether a line can be trusted without its line break. Only `end` can, or one that says nothing.
pub fn is_whole_without_break(line: [u8]) -> Bool {
  claim result == (meaning.of_text(line) is :blank | :end)

  (parse(line) catch _ { return false }) is :blank | :end
}

fn parse_heading(text: [u8]) -> Heading fails Problem {
  claim if succeeds {
    meaning.of_heading(text) == :thread(result.id, result.state, result.name)
  }

  claim if fails problem { meaning.of_heading(text) == :bad(problem) }

  (id, rest) = split_word(text)
  (state, name) = split_word(rest)
  Heading {
    id: exact_text(id),
    state: State.from_name(exact_text(state)) else fail :unknown_state,
    // Systems cut a name to a fixed number of bytes, even in the middle of a character.
    name: name.utf8_lossy(),
  }
}

// Returns the first word, and what follows the spaces after it.
fn split_word(text: [u8]) -> ([u8], [u8]) {
  claim result.0 == meaning.first_word(text) and result.1 == meaning.after_first_word(text)

  word_end = text.find_in(spaces) else text.size
  (text[..word_end], text[text.skip(word_end, spaces)..])
}

fn only_word(text: [u8]) -> Text fails Problem {
  (word, rest) = split_word(text)
  if not rest.is_empty() { fail :extra_text }
  exact_text(word)
}

// Invalid bytes aren't replaced here, since that could make two different locks or frames equal.
fn exact_text(bytes: [u8]) -> Text fails Problem {
  if bytes.is_empty() { fail :missing_value }
  bytes.utf8() else fail :not_utf8
}
