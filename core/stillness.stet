// Which threads are unmoved, and which appear stuck, by the rules in README.md. movement.stet and
// history.stet are proved to agree with this, so it mustn't share any of their helpers.

import ./dump { Thread }
import ./reported { Reported, Snapshot, last_of }
import ./stuck { Stuck }

// Both dumps show all of the thread, and nothing about it differs.
pub spec fn is_unmoved(earlier: Snapshot, was: Thread, later: Snapshot, now: Thread) -> Bool {
  was.id == now.id
    and was.name == now.name
    and was.state == now.state
    and was.holds == now.holds
    and was.waits_for == now.waits_for
    and earlier.stack(was) is some(stack)
    and later.stack(now) == stack
    and not stack.is_cut_off
}

// The thread at this position in the earlier dump is unmoved in the later one.
pub spec fn is_unmoved_in(earlier: Snapshot, thread: Size, later: Snapshot) -> Bool {
  thread < earlier.threads.size
    and any now in later.threads { is_unmoved(earlier, earlier.threads[thread], later, now) }
}

// Both dumps show all of the thread, and something about it differs.
pub spec fn has_moved(earlier: Snapshot, later: Snapshot, now: Thread) -> Bool {
  any was in earlier.threads {
    was.id == now.id
      and earlier.stack(was) is some(before)
      and later.stack(now) is some(after)
      and not before.is_cut_off
      and not after.is_cut_off
      and (was.name != now.name
        or was.state != now.state
        or was.holds != now.holds
        or was.waits_for != now.waits_for
        or before.frames != after.frames)
  }
}

// How many dumps in a row show the thread unmoved, counting the latest.
pub spec fn run_length(earlier: [Reported], latest: Snapshot, thread: Thread) -> Int {
  claim 1 <= result <= earlier.size + 1

  previous = earlier.last()?.dump else return 1
  was = previous.threads.first_where(each => each.id == thread.id) else return 1
  if not is_unmoved(previous, was, latest, thread) { return 1 }
  run_length(earlier[..earlier.size - 1], previous, was) + 1
}

// The thread is on either side of a wait, or else it has frames and isn't idle.
pub spec fn matters(latest: Snapshot, thread: Thread) -> Bool {
  thread.waits_for is not none
    or latest.threads.any(other => other.waits_for is some(lock) and thread.holds.has(lock))
    or (thread.state != :idle and latest.stack(thread) is some(stack) and stack.frames.size > 0)
}

pub spec fn appears_stuck(earlier: [Reported], latest: Snapshot, thread: Thread) -> Bool {
  run_length(earlier, latest, thread) >= 2 and matters(latest, thread)
}

// The list has each thread that appears stuck, once, in order and with its count, and no other.
pub spec fn are_stuck(earlier: [Reported], latest: Snapshot, stuck: [Stuck]) -> Bool {
  opaque
  are_stuck_below(latest.threads.size, earlier, latest, stuck)
}

pub spec fn are_stuck_below(
  limit: Int,
  earlier: [Reported],
  latest: Snapshot,
  stuck: [Stuck],
) -> Bool {
  limit <= latest.threads.size
    and (every i, entry in stuck {
      entry.thread < limit
        and (i == 0 or stuck[i - 1].thread < entry.thread)
        and appears_stuck(earlier, latest, latest.threads[entry.thread])
        and entry.dumps == run_length(earlier, latest, latest.threads[entry.thread])
    })
    and every at in 0..limit {
      not appears_stuck(earlier, latest, latest.threads[at])
        or any entry in stuck { entry.thread == at }
    }
}

// Whatever the rules above say, a thread that's called stuck is unmoved since the previous dump.
pub proof fn stuck_is_unmoved(earlier: [Reported], latest: Snapshot, stuck: [Stuck]) {
  require are_stuck(earlier, latest, stuck)
  claim every entry in stuck {
    entry.thread < latest.threads.size and any was in last_of(earlier).dump.threads {
      is_unmoved(last_of(earlier).dump, was, latest, latest.threads[entry.thread])
    }
  }
}

// A count is never too high: each dump that it covers has the thread just as it is now.
pub proof fn is_unmoved_throughout(earlier: [Reported], latest: Snapshot, thread: Thread) {
  claim every back in 1..run_length(earlier, latest, thread) {
    any was in earlier[earlier.size - back].dump.threads {
      is_unmoved(earlier[earlier.size - back].dump, was, latest, thread)
    }
  }

  if earlier.last()?.dump is some(previous)
      and previous.threads.first_where(each => each.id == thread.id) is some(was) {
    is_unmoved_throughout(earlier[..earlier.size - 1], previous, was)
  }
}
