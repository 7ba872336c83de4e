// Reads streaming thread dumps, and finds the few threads that are holding up the rest. README.md
// documents the layout of the text.

pub module

// A panic would cost the service its reader, so each index and sum has to be proved safe.
must only panic explicitly

import ./core/blockers
import ./core/dump
import ./core/history
import ./core/layout
import ./core/lines { LineReader }
import ./core/locks
import ./core/main_thread
import ./core/report

pub type Report = report.Report
pub type Thread = dump.Thread
pub type State = layout.State
pub type Group = dump.Group
pub type Stack = dump.Stack
pub type Wait = locks.Wait
pub type Owner = locks.Owner
pub type Holder = locks.Holder
pub type Blocker = blockers.Blocker
pub type Cause = blockers.Cause
pub type MainThread = main_thread.MainThread
pub type Stuck = history.Stuck
pub type Problem = layout.Problem
pub type BadLine = lines.BadLine
pub type Event = lines.Event

// Reads the uploads of one process, oldest first.
pub type Reader { unfinished_line: List<u8> = [], lines: LineReader = LineReader() }

pub fn Reader.new() -> Reader { Reader {} }

// Reads the next bytes of an upload, which may stop anywhere, even inside a character. Returns an
// event for each dump that ended in them, and for each bad line.
pub fn Reader.push(edit self, chunk: [u8]) -> List<Event> {
  var events = List<Event>(), rest = chunk
  while rest.find('\n') is some(line_end) {
    if @unfinished_line.is_empty() {
      @lines.read(rest[..line_end], edit events)
    } else {
      @lines.read(concat([replace(edit @unfinished_line, []), rest[..line_end]]), edit events)
    }

    rest = rest[line_end + 1..]
  }

  @unfinished_line.extend(rest)
  events
}

// Ends the upload, and reports a dump that's still open as cut short. The reader can then be given
// the next upload, whose first dump is compared with the last of this one.
pub fn Reader.end_upload(edit self) -> List<Event> {
  @lines.end_upload(replace(edit @unfinished_line, []))
}
