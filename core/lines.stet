// Gathers whole lines into dumps, and reports each dump as it ends.

import json { Json }
import ./draft { Draft, Refusal }
import ./history { History }
import ./layout { Line, Problem }
import ./meaning
import ./report { Report }
import ./reported { Reported }
import ./transcript { Outcome, Transcript }
import ./written { are_read_as, threads_in, trusted }

// Lines are numbered from 1 in each upload.
pub data BadLine { number: Int, problem: Problem, message: Text }

pub type Event = report(Report) | bad_line(BadLine)
pub Event is Json

// A report has all of its passage's threads that can be trusted, and no others, and it covers all
// of their waits.
pub spec fn is_event_for(outcome: Outcome, event: Event) -> Bool {
  opaque
  match outcome {
    :dump(passage, is_cut_short) => event is :report(found)
      and found.label == passage.label
      and found.is_cut_short == is_cut_short
      and are_read_as(
        trusted(threads_in(passage.lines), passage.clash),
        is_cut_short,
        found.threads,
        found.groups,
      )
      and report.covers_every_wait(found)
    :bad_line(number, problem) => event is :bad_line(bad)
      and bad.number == number
      and bad.problem == problem
      and bad.message == problem.message
  }
}

// There is one event for each outcome that was added, in order.
pub spec fn are_events_for(was: Transcript, now: Transcript, events: [Event]) -> Bool {
  was.outcomes.is_prefix_of(now.outcomes)
    and now.outcomes.size == was.outcomes.size + events.size
    and every i, event in events { is_event_for(now.outcomes[was.outcomes.size + i], event) }
}

// These are the dumps that have been reported, once these events have been given too.
pub spec fn seen_after(seen: [Reported], events: [Event]) -> List<Reported> {
  last = events.last() else return seen
  earlier = seen_after(seen, events[..events.size - 1])
  if last is :report(found) { earlier + [report.as_reported(found)] } else { earlier }
}

// Each report is compared with just the reports that came before it.
pub spec fn are_compared(seen: [Reported], events: [Event]) -> Bool {
  last = events.last() else return true
  earlier = events[..events.size - 1]
  are_compared(seen, earlier)
    and if last is :report(found) {
      report.is_compared(seen_after(seen, earlier), found)
    } else {
      true
    }
}

pub proof fn comparisons_join(seen: [Reported], first: [Event], second: [Event]) {
  about are_compared(seen, first), are_compared(seen_after(seen, first), second)
  claim seen_after(seen, first + second) == seen_after(seen_after(seen, first), second)
  claim are_compared(seen, first + second)
    == (are_compared(seen, first) and are_compared(seen_after(seen, first), second))

  if second.size > 0 { comparisons_join(seen, first, second[..second.size - 1]) }
}

pub type LineReader {
  lines_read: Int = 0,
  draft: Draft? = none,
  is_skipping: Bool = false,  // This is true from a bad line until the next dump begins.
  history: History = History(),
  pub readonly transcript: ProofOnly<Transcript> = proof_only(Transcript {}),
}
  claim @lines_read == @transcript.line_count and @is_skipping == @transcript.is_skipping
  claim not @is_skipping or @draft is none
  claim if @transcript.open is some(passage) {
    @draft is some(open)
      and open.label == passage.label
      and open.written == threads_in(passage.lines)
  } else {
    @draft is none
  }

pub spec fn LineReader.seen(self) -> List<Reported> { @history.seen }

spec fn LineReader.has_thread(self, at: Int) -> Bool {
  @draft is some(open) and at < open.written.size
}

// Between these two states of a reader, it added just the right events to the list.
pub spec fn has_added(was: LineReader, earlier: [Event], now: LineReader, events: [Event]) -> Bool {
  if not earlier.is_prefix_of(events) { return false }

  added = events[earlier.size..]
  are_events_for(was.transcript, now.transcript, added)
    and are_compared(was.seen(), added)
    and now.seen() == seen_after(was.seen(), added)
}

pub fn LineReader.new() -> LineReader {
  claim result.transcript == Transcript {} and result.seen().size == 0

  LineReader {}
}

pub fn LineReader.read(edit self, text: [u8], edit events: List<Event>) {
  claim @transcript == (old @transcript).after(meaning.of_text(text))
  claim has_added(old self, old events, self, events)

  @count_line()
  line = layout.parse(text) catch problem {
    @refuse_line(Refusal { problem }, edit events)
    return
  }

  @apply(line, edit events) catch refused { @refuse_line(refused, edit events) }
}

// The last line is whatever came after the upload's last line break.
pub fn LineReader.end_upload(edit self, last_line: [u8]) -> List<Event> {
  claim are_events_for(old @transcript, (old @transcript).ended(meaning.of_text(last_line)), result)
  claim are_compared((old self).seen(), result) and @seen() == seen_after((old self).seen(), result)
  claim @transcript == Transcript {}

  var events = List<Event>()

  // A line with no line break can't be trusted: `waits db` may be half of `waits db_pool`.
  if layout.is_whole_without_break(last_line) {
    @read(last_line, edit events)
  } else if @draft is none {
    @count_line()
    @refuse_line(Refusal { problem: :unfinished }, edit events)
  }

  @end_dump(is_cut_short: true, edit events)

  // On each of those paths, the transcript is now the whole upload's.
  prove @transcript == (old @transcript).ended(meaning.of_text(last_line))
  @lines_read = 0
  @is_skipping = false
  @transcript = proof_only(Transcript {})
  events
}

// This is public so that the Reader's claims can name it, since it would overflow at line 2^63.
pub fn LineReader.count_line(edit self) {
  @lines_read += 1
  @transcript = proof_only(Transcript { ..@transcript, line_count: @lines_read })
}

fn LineReader.apply(edit self, take line: Line, edit events: List<Event>) fails Refusal {
  spec said = meaning.of_line(old line)
  spec was = old @transcript
  claim was.refusal(said) == if fails refused { refused.problem } else { none }
  claim if fails refused { refused.clashing_thread == was.clash(said) }
  claim @transcript == if succeeds { was.accepted(said) } else { was }
  claim has_added(old self, old events, self, events)

  match take line {
    :blank => {}
    :dump(label) => {
      @end_dump(is_cut_short: true, edit events)
      @draft = Draft(label)
      @is_skipping = false
    }
    :thread(heading) => @open_draft().start_thread(heading)
    :main => @open_draft().mark_main()
    :at(frame) => @open_draft().add_frame(frame)
    :holds(lock) => @open_draft().add_hold(lock)
    :waits(lock) => @open_draft().set_wait(lock)
    :end => {
      if @draft is none { fail Refusal { problem: :outside_dump } }
      @end_dump(is_cut_short: false, edit events)
    }
  }

  @transcript = proof_only(was.accepted(said))
}

fn LineReader.open_draft(self) -> edit Draft fails Refusal {
  @draft else fail Refusal { problem: :outside_dump }
}

// The bad line may have been the start of another thread or dump. Reading on could give a lock to
// the wrong thread, or mix two dumps, so the dump is cut short here.
fn LineReader.refuse_line(edit self, refused: Refusal, edit events: List<Event>) {
  proved require if refused.clashing_thread is some(at) { @has_thread(at) }
  claim @transcript == (old @transcript).refused(refused.problem, refused.clashing_thread)
  claim has_added(old self, old events, self, events)

  if @is_skipping { return }

  @end_dump(is_cut_short: true, edit events, refused.clashing_thread)
  problem = refused.problem
  events.push(:bad_line(BadLine { number: @lines_read, problem, message: problem.message }))
  @is_skipping = true
  @transcript = proof_only((old @transcript).refused(refused.problem, refused.clashing_thread))
}

fn LineReader.end_dump(
  edit self,
  is_cut_short: Bool,
  edit events: List<Event>,
  clashing_thread: Size? = none,
) {
  proved require if clashing_thread is some(at) { is_cut_short and @has_thread(at) }
  claim @transcript == (old @transcript).closed(is_cut_short, clashing_thread)
  claim has_added(old self, old events, self, events)

  draft = @draft.take() else return
  label = copy draft.label
  dump = draft.finish(is_cut_short, clashing_thread)
  events.push(:report(report.analyze(label, is_cut_short, dump, edit @history)))
  @transcript = proof_only(@transcript.closed(is_cut_short, clashing_thread))
}
