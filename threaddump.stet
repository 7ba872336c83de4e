// Reads streaming thread dumps, and finds the few threads that are holding up the rest. README.md
// documents the layout of the text.

pub module

// A panic would cost the service its reader, so each index and sum has to be proved safe.
must only panic explicitly

import ./core/blockers
import ./core/counts
import ./core/dump
import ./core/layout
import ./core/lines { LineReader, are_compared, are_events_for, seen_after }
import ./core/locks
import ./core/main_thread
import ./core/report
import ./core/stuck
import ./core/transcript { last_line, of_upload, so_far }

pub type Report = report.Report
pub type Thread = dump.Thread
pub type State = layout.State
pub type Group = dump.Group
pub type Stack = dump.Stack
pub type Wait = locks.Wait
pub type Owner = locks.Owner
pub type Holder = locks.Holder
pub type Blocker = blockers.Blocker
pub type Cause = blockers.Cause
pub type Trend = blockers.Trend
pub type LikelyOwner = blockers.LikelyOwner
pub type MainThread = main_thread.MainThread
pub type Stuck = stuck.Stuck
pub type Problem = layout.Problem
pub type BadLine = lines.BadLine
pub type Event = lines.Event

// Reads the uploads of one process, oldest first.
pub type Reader {
  unfinished_line: List<u8> = [],
  lines: LineReader = LineReader(),
  upload: ProofOnly<List<u8>> = proof_only([]),  // This is all of the current upload so far.
}
  claim @lines.transcript == so_far(@upload) and @unfinished_line == last_line(@upload)

pub fn Reader.new() -> Reader {
  claim result.upload.size == 0 and result.lines.seen().size == 0

  Reader {}
}

// Reads the next bytes of an upload, which may stop anywhere, even inside a character. Returns an
// event for each dump that ended in them, and for each bad line.
pub fn Reader.push(edit self, chunk: [u8]) -> List<Event> {
  // The events are those that the text calls for, wherever it was split.
  claim @upload == old @upload + chunk
  claim are_events_for(so_far(old @upload), so_far(@upload), result)

  // Each report is compared with those that were returned before it, in any upload.
  claim are_compared((old @lines).seen(), result)
  claim @lines.seen() == seen_after((old @lines).seen(), result)

  // No upload can hang it or make it panic, short of 2^63 lines or dumps.
  claim terminates
  claim never panics except [LineReader.count_line, counts.one_more]

  var events = List<Event>(), rest = chunk
  while rest.find('\n') is some(line_end) {
    // The reader is just as it would be if the chunk had stopped before `rest`.
    invariant @upload + rest == old @upload + chunk
    invariant @lines.transcript == so_far(@upload) and @unfinished_line == last_line(@upload)
    invariant lines.has_added(old @lines, [], @lines, events)

    proof transcript.a_break_ends_the_line(@upload, rest[..line_end])
    if @unfinished_line.is_empty() {
      @lines.read(rest[..line_end], edit events)
    } else {
      @lines.read(concat([replace(edit @unfinished_line, []), rest[..line_end]]), edit events)
    }

    @upload = proof_only(@upload + rest[..line_end] + ['\n'])
    rest = rest[line_end + 1..]
  }

  proof transcript.half_a_line_is_kept(@upload, rest)
  @unfinished_line.extend(rest)
  @upload = proof_only(@upload + rest)
  events
}

// Ends the upload, and reports a dump that's still open as cut short. The reader can then be given
// the next upload, whose first dump is compared with the last of this one.
pub fn Reader.end_upload(edit self) -> List<Event> {
  claim are_events_for(so_far(old @upload), of_upload(old @upload), result)
  claim are_compared((old @lines).seen(), result)
  claim @lines.seen() == seen_after((old @lines).seen(), result)
  claim @upload.size == 0
  claim terminates
  claim never panics except [LineReader.count_line, counts.one_more]

  @upload = proof_only([])
  @lines.end_upload(replace(edit @unfinished_line, []))
}
