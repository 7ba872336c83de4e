// Reads streaming thread dumps, and finds the few threads that are holding up the rest. README.md
// documents the layout of the text.

pub module

// A panic would cost the service its reader, so each index and sum has to be proved safe.
must only panic explicitly

import json { Json }
import ./core/blockers
import ./core/draft { Draft }
import ./core/dump
import ./core/history
import ./core/layout
import ./core/locks
import ./core/main_thread
import ./core/report

pub type Report = report.Report
pub type Thread = dump.Thread
pub type State = layout.State
pub type Group = dump.Group
pub type Stack = dump.Stack
pub type Wait = locks.Wait
pub type Owner = locks.Owner
pub type Holder = locks.Holder
pub type Blocker = blockers.Blocker
pub type Cause = blockers.Cause
pub type MainThread = main_thread.MainThread
pub type Stuck = history.Stuck
pub type Problem = layout.Problem

// Lines are numbered from 1 in each upload.
pub data BadLine { number: Int, problem: Problem, message: Text }

pub type Event = report(Report) | bad_line(BadLine)
pub Event is Json

// Reads the uploads of one process, oldest first.
pub type Reader {
  unfinished_line: List<u8> = [],
  lines_read: Int = 0,
  draft: Draft? = none,
  is_skipping: Bool = false,  // This is true from a bad line until the next dump begins.
  history: history.History = history.History(),
}

pub fn Reader.new() -> Reader { Reader {} }

// Reads the next bytes of an upload, which may stop anywhere, even inside a character. Returns an
// event for each dump that ended in them, and for each bad line.
pub fn Reader.push(edit self, chunk: [u8]) -> List<Event> {
  var events = List<Event>(), rest = chunk
  while rest.find('\n') is some(line_end) {
    if @unfinished_line.is_empty() {
      @read_line(rest[..line_end], edit events)
    } else {
      @read_line(concat([replace(edit @unfinished_line, []), rest[..line_end]]), edit events)
    }

    rest = rest[line_end + 1..]
  }

  @unfinished_line.extend(rest)
  events
}

// Ends the upload, and reports a dump that's still open as cut short. The reader can then be given
// the next upload, whose first dump is compared with the last of this one.
pub fn Reader.end_upload(edit self) -> List<Event> {
  var events = List<Event>()

  // A line with no line break can't be trusted: `waits db` may be half of `waits db_pool`.
  last_line = replace(edit @unfinished_line, [])
  if layout.is_whole_without_break(last_line) {
    @read_line(last_line, edit events)
  } else if @draft is none {
    @lines_read += 1
    @refuse_line(:unfinished, edit events)
  }

  @end_dump(is_cut_short: true, edit events)
  @lines_read = 0
  @is_skipping = false
  events
}

fn Reader.read_line(edit self, text: [u8], edit events: List<Event>) {
  @lines_read += 1
  @apply(layout.parse(text), edit events) catch problem { @refuse_line(problem, edit events) }
}

fn Reader.apply(edit self, take line: layout.Line, edit events: List<Event>) fails Problem {
  match take line {
    :blank => {}
    :dump(label) => {
      @end_dump(is_cut_short: true, edit events)
      @draft = Draft(label)
      @is_skipping = false
    }
    :thread(heading) => @open_draft().start_thread(heading)
    :main => @open_draft().mark_main()
    :at(frame) => @open_draft().add_frame(frame)
    :holds(lock) => @open_draft().add_hold(lock)
    :waits(lock) => @open_draft().set_wait(lock)
    :end => {
      if @draft is none { fail :outside_dump }
      @end_dump(is_cut_short: false, edit events)
    }
  }
}

fn Reader.open_draft(self) -> edit Draft fails Problem { @draft else fail :outside_dump }

// The bad line may have been the start of another thread or dump. Reading on could give a lock to
// the wrong thread, or mix two dumps, so the dump is cut short here.
fn Reader.refuse_line(edit self, problem: Problem, edit events: List<Event>) {
  if @is_skipping { return }

  @end_dump(is_cut_short: true, edit events)
  events.push(:bad_line(BadLine { number: @lines_read, problem, message: problem.message }))
  @is_skipping = true
}

fn Reader.end_dump(edit self, is_cut_short: Bool, edit events: List<Event>) {
  draft = @draft.take() else return
  label = copy draft.label
  events.push(
    :report(report.analyze(label, is_cut_short, draft.finish(is_cut_short), edit @history))
  )
}
