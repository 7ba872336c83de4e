// Which threads appear stuck, by the rules in README.md. History is proved to agree with this, so
// it mustn't share any of History's helpers.

import ./dump { Thread }
import ./reported { Reported, Snapshot }
import ./stuck { Stuck }

// Both dumps show all of the thread, and nothing about it differs.
pub spec fn is_same(earlier: Snapshot, was: Thread, later: Snapshot, now: Thread) -> Bool {
  was.id == now.id
    and was.name == now.name
    and was.state == now.state
    and was.holds == now.holds
    and was.waits_for == now.waits_for
    and earlier.stack(was) is some(stack)
    and later.stack(now) == stack
    and not stack.is_cut_off
}

// How many dumps in a row show the thread as it is in the latest, counting that one.
pub spec fn run_length(earlier: [Reported], latest: Snapshot, thread: Thread) -> Int {
  claim 1 <= result <= earlier.size + 1

  previous = earlier.last()?.dump else return 1
  was = previous.threads.first_where(each => each.id == thread.id) else return 1
  if not is_same(previous, was, latest, thread) { return 1 }
  run_length(earlier[..earlier.size - 1], previous, was) + 1
}

// The thread is on either side of a wait, or else it has frames and isn't idle.
pub spec fn matters(latest: Snapshot, thread: Thread) -> Bool {
  thread.waits_for is not none
    or latest.threads.any(other => other.waits_for is some(lock) and thread.holds.has(lock))
    or (thread.state != :idle and latest.stack(thread) is some(stack) and stack.frames.size > 0)
}

pub spec fn appears_stuck(earlier: [Reported], latest: Snapshot, thread: Thread) -> Bool {
  run_length(earlier, latest, thread) >= 2 and matters(latest, thread)
}

// The list has each thread that appears stuck, once, in order and with its count, and no other.
pub spec fn are_stuck(earlier: [Reported], latest: Snapshot, stuck: [Stuck]) -> Bool {
  opaque
  are_stuck_below(latest.threads.size, earlier, latest, stuck)
}

pub spec fn are_stuck_below(
  limit: Int,
  earlier: [Reported],
  latest: Snapshot,
  stuck: [Stuck],
) -> Bool {
  limit <= latest.threads.size
    and (every i, entry in stuck {
      entry.thread < limit
        and (i == 0 or stuck[i - 1].thread < entry.thread)
        and appears_stuck(earlier, latest, latest.threads[entry.thread])
        and entry.dumps == run_length(earlier, latest, latest.threads[entry.thread])
    })
    and every at in 0..limit {
      not appears_stuck(earlier, latest, latest.threads[at])
        or any entry in stuck { entry.thread == at }
    }
}

// A count is never too high: each dump that it covers has the thread just as it is now.
pub proof fn never_moved(earlier: [Reported], latest: Snapshot, thread: Thread) {
  claim every back in 1..run_length(earlier, latest, thread) {
    any was in earlier[earlier.size - back].dump.threads {
      is_same(earlier[earlier.size - back].dump, was, latest, thread)
    }
  }

  if earlier.last()?.dump is some(previous)
      and previous.threads.first_where(each => each.id == thread.id) is some(was) {
    never_moved(earlier[..earlier.size - 1], previous, was)
  }
}
