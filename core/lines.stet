// Gathers whole lines into dumps, and reports each dump as it ends.

import json { Json }
import ./draft { Draft }
import ./history { History }
import ./layout { Line, Problem }
import ./report { Report }

// Lines are numbered from 1 in each upload.
pub data BadLine { number: Int, problem: Problem, message: Text }

pub type Event = report(Report) | bad_line(BadLine)
pub Event is Json

pub type LineReader {
  lines_read: Int = 0,
  draft: Draft? = none,
  is_skipping: Bool = false,  // This is true from a bad line until the next dump begins.
  history: History = History(),
}

pub fn LineReader.new() -> LineReader { LineReader {} }

pub fn LineReader.read(edit self, text: [u8], edit events: List<Event>) {
  @lines_read += 1
  @apply(layout.parse(text), edit events) catch problem { @refuse_line(problem, edit events) }
}

// The last line is whatever came after the upload's last line break.
pub fn LineReader.end_upload(edit self, last_line: [u8]) -> List<Event> {
  var events = List<Event>()

  // A line with no line break can't be trusted: `waits db` may be half of `waits db_pool`.
  if layout.is_whole_without_break(last_line) {
    @read(last_line, edit events)
  } else if @draft is none {
    @lines_read += 1
    @refuse_line(:unfinished, edit events)
  }

  @end_dump(is_cut_short: true, edit events)
  @lines_read = 0
  @is_skipping = false
  events
}

fn LineReader.apply(edit self, take line: Line, edit events: List<Event>) fails Problem {
  match take line {
    :blank => {}
    :dump(label) => {
      @end_dump(is_cut_short: true, edit events)
      @draft = Draft(label)
      @is_skipping = false
    }
    :thread(heading) => @open_draft().start_thread(heading)
    :main => @open_draft().mark_main()
    :at(frame) => @open_draft().add_frame(frame)
    :holds(lock) => @open_draft().add_hold(lock)
    :waits(lock) => @open_draft().set_wait(lock)
    :end => {
      if @draft is none { fail :outside_dump }
      @end_dump(is_cut_short: false, edit events)
    }
  }
}

fn LineReader.open_draft(self) -> edit Draft fails Problem { @draft else fail :outside_dump }

// The bad line may have been the start of another thread or dump. Reading on could give a lock to
// the wrong thread, or mix two dumps, so the dump is cut short here.
fn LineReader.refuse_line(edit self, problem: Problem, edit events: List<Event>) {
  if @is_skipping { return }

  @end_dump(is_cut_short: true, edit events)
  events.push(:bad_line(BadLine { number: @lines_read, problem, message: problem.message }))
  @is_skipping = true
}

fn LineReader.end_dump(edit self, is_cut_short: Bool, edit events: List<Event>) {
  draft = @draft.take() else return
  label = copy draft.label
  events.push(
    :report(report.analyze(label, is_cut_short, draft.finish(is_cut_short), edit @history))
  )
}
