// Loses a run of bytes from two good dumps, as when an app is killed while it writes one, and then
// appends the next. A crash may also leave NULs in their place.

import threaddump { Report }
import ./helpers { bad_lines_among, events_of, read_upload, reports_among }

// With so few names, the dumps share some of their ids and locks, in any order.
type Name = a | b | c | d
data Sample { id: Name, is_main: Bool, holds: Name?, waits_for: Name? }

// Each thread's name and frame say which dump it's from.
fn write(label: Str, samples: [Sample]) -> Text {
  main = samples.find_where(sample => sample.is_main)
  var text = "dump {label}\n", ids = Set<Name>()
  for at, sample in samples {
    if ids.has(sample.id) { continue }
    ids.add(sample.id)
    text.add("thread {sample.id.name} blocked {label}\n")
    if sample.holds is some(lock) { text.add("holds {lock.name}\n") }
    if sample.waits_for is some(lock) { text.add("waits {lock.name}\n") }
    if main == at { text.add("main\n") }
    text.add("at {label}{at}\n")
  }

  "{text}end\n"
}

// The report may lack the end of the whole one, but it says nothing that the whole one doesn't.
fn is_start_of(report: Report, whole: Report) -> Bool {
  for at, thread in report.threads {
    written = whole.threads.get(at) else return false
    frames = report.groups[thread.group].stack.frames
    is_true = thread.id == written.id
      and thread.name == written.name
      and (not thread.is_main or written.is_main)
      and (thread.waits_for is none or thread.waits_for == written.waits_for)
      and thread.holds.all(lock => written.holds.has(lock))
      and frames.all(frame => whole.groups[written.group].stack.frames.has(frame))
    if not is_true { return false }
  }

  true
}

test "once lost text is noticed, no report mixes two dumps or two threads" (
  first: [Sample; 3],
  second: [Sample; 3],
  start: u8,
) {
  upload = write("x", first) + write("y", second)
  wholes = read_upload(upload)
  from = Int(start) % upload.size
  for to in from..upload.size {
    events = events_of(concat([upload[..from], upload[to..]]))

    // Otherwise what's left follows the layout, and no reader could tell that text was lost.
    if not bad_lines_among(events).is_empty() {
      for report in reports_among(events) { expect wholes.any(whole => is_start_of(report, whole)) }
    }
  }
}

test "wherever NULs cover text, it's noticed, and no report uses them or mixes two dumps" (
  first: [Sample; 3],
  second: [Sample; 3],
  start: u8,
) {
  upload = "# a comment\n" + write("x", first) + write("y", second)
  wholes = read_upload(upload)
  from = Int(start) % upload.size
  for to in from + 1..=upload.size {
    events = events_of(concat([upload[..from], "\0".repeat(to - from), upload[to..], "\n"]))
    line = upload[..from].count("\n") + 1
    expect bad_lines_among(events).map(bad => (bad.number, bad.problem)) == [(line, :nul_byte)]
    for report in reports_among(events) {
      expect wholes.any(whole => whole.label == report.label and is_start_of(report, whole))
    }
  }
}
