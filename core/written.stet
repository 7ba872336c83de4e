// The threads that the lines of one dump describe, by the layout in README.md. Draft is proved to
// agree with this.

import ./dump { Group, Stack, Thread }
import ./layout { Problem, State }
import ./meaning { Meaning }

// A thread just as it was written, with every frame and lock in the order of its lines.
pub spec data Written {
  id: Text,
  state: State,
  name: Text,
  is_main: Bool = false,
  frames: List<Text> = [],
  holds: List<Text> = [],
  waits_for: Text? = none,
}

pub spec fn threads_in(lines: [Meaning]) -> List<Written> {
  // There is one thread for each `thread` line.
  claim result.size == lines.count(line => line is :thread(_, _, _))

  last = lines.last() else return []
  after(threads_in(lines[..lines.size - 1]), last)
}

// A `thread` line adds a thread, and the other lines only describe the latest one.
pub spec fn after(threads: [Written], line: Meaning) -> List<Written> {
  if line is :thread(id, state, name) { return threads + [Written { id, state, name }] }

  latest = threads.last() else return threads
  threads.with_item_at(threads.size - 1, match line {
    :main => Written { ..latest, is_main: true }
    :at(frame) => Written { ..latest, frames: latest.frames + [frame] }
    :holds(lock) => Written { ..latest, holds: latest.holds + [lock] }
    :waits(lock) => Written { ..latest, waits_for: lock }
    else => latest
  })
}

// Why this line can't come next in a dump that has these threads, if it can't.
pub spec fn refusal(threads: [Written], line: Meaning) -> Problem? {
  match line {
    :bad(problem) => problem
    :thread(id, _, _) if threads.any(thread => thread.id == id) => :repeated_id
    :main | :at(_) | :holds(_) | :waits(_) if threads.size == 0 => :outside_thread
    :main if threads.any(thread => thread.is_main) => :second_main
    :waits(_) if threads[threads.size - 1].waits_for is not none => :second_wait
    else => none
  }
}

// The thread that already has what this line gives: its id, the mark of main, or a wait.
pub spec fn clash(threads: [Written], line: Meaning) -> Int? {
  match line {
    :thread(id, _, _) => threads.find_where(thread => thread.id == id)
    :main => threads.find_where(thread => thread.is_main)
    :waits(_) if threads.last()?.waits_for is not none => threads.size - 1
    else => none
  }
}

// Text may have been lost anywhere between two lines that clash, so only the threads before the
// first of them are known to belong together.
pub spec fn trusted(threads: [Written], clashing: Int?) -> List<Written> {
  if clashing is some(at) and 0 <= at < threads.size { threads[..at] } else { threads }
}

// Nothing is lost or added, except that the locks are sorted and each is listed once.
pub spec fn is_read_as(written: Written, thread: Thread, stack: Stack) -> Bool {
  thread.id == written.id
    and thread.state == written.state
    and thread.name == written.name
    and thread.is_main == written.is_main
    and thread.waits_for == written.waits_for
    and stack.frames == written.frames
    and (every lock in written.holds { thread.holds.has(lock) })
    and (every lock in thread.holds { written.holds.has(lock) })
    and every i in 1..thread.holds.size { thread.holds[i - 1] < thread.holds[i] }
}

// These are all of the written threads, in order. Only the last of a cut dump is marked as cut off.
pub spec fn are_read_as(
  written: [Written],
  is_cut_short: Bool,
  threads: [Thread],
  groups: [Group],
) -> Bool {
  threads.size == written.size and every at, thread in threads {
    thread.group < groups.size
      and is_read_as(written[at], thread, groups[thread.group].stack)
      and groups[thread.group].stack.is_cut_off == (is_cut_short and at == threads.size - 1)
  }
}
