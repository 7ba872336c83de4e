// Compares each dump with the previous one, to find the threads that appear stuck.

import json { Json }
import ./dump { Dump, Thread }
import ./locks { Wait }

// The thread has been unchanged for this many dumps in a row, counting the latest.
pub data Stuck { thread: Size, dumps: Int }
pub Stuck is Json

pub type History {
  pub readonly previous: Dump = Dump(),
  dumps_unchanged: List<Int> = [],  // This has a count for each thread of the previous dump.
}
  claim @dumps_unchanged.size == @previous.threads.size

pub fn History.new() -> History { History {} }

// The earlier dump has this same thread, with the same whole stack and the same locks.
pub spec fn has_not_moved(earlier: Dump, later: Dump, thread: Size) -> Bool {
  thread < later.threads.size and any was in earlier.threads {
    was.id == later.threads[thread].id
      and was.holds == later.threads[thread].holds
      and was.waits_for == later.threads[thread].waits_for
      and earlier.groups[was.group].stack == later.groups[later.threads[thread].group].stack
      and not earlier.groups[was.group].stack.is_cut_off
  }
}

// Returns the threads of this dump that appear stuck, and keeps it to compare with the next.
pub fn History.advance(edit self, take dump: Dump, waits: [Wait]) -> List<Stuck> {
  claim every stuck in result { has_not_moved(old @previous, old dump, stuck.thread) }
  claim identical(@previous, old dump)

  var earlier_by_id = Map<Str, Size>()
  for at, thread in @previous.threads { earlier_by_id[thread.id] = at }

  wanted_locks = Set.of(waits.map(wait => wait.lock))

  var stuck = List<Stuck>(), dumps_unchanged = List<Int>()
  for at, thread in dump.threads {
    var dumps = 1
    if earlier_by_id.get(thread.id) is some(earlier)
        and is_unchanged(@previous, earlier, dump, at) {
      dumps = @dumps_unchanged[earlier].checked_add(1) else panic("under 2^63 dumps were read")
      if should_be_moving(thread, dump.stack_of(at).frames, wanted_locks) {
        stuck.push(Stuck { thread: at, dumps })
      }
    }

    dumps_unchanged.push(dumps)
  }

  self = History { previous: dump, dumps_unchanged }
  stuck
}

// The name is compared too, since a system may give a dead thread's id to a new one.
fn is_unchanged(earlier: Dump, earlier_at: Size, later: Dump, later_at: Size) -> Bool {
  require earlier_at < earlier.threads.size, later_at < later.threads.size

  was = earlier.threads[earlier_at]
  now = later.threads[later_at]
  stack = later.stack_of(later_at)
  was.id == now.id
    and was.name == now.name
    and was.state == now.state
    and was.holds == now.holds
    and was.waits_for == now.waits_for
    and not stack.is_cut_off
    and earlier.stack_of(earlier_at) == stack
}

// An idle pool thread is meant to stand still, and a thread with no frames gives no sign either
// way. But any thread matters if it waits for a lock, or another waits for one of its locks.
fn should_be_moving(thread: Thread, frames: [Text], wanted_locks: Set<Text>) -> Bool {
  thread.waits_for is not none
    or thread.holds.any(lock => wanted_locks.has(lock))
    or (thread.state != :idle and not frames.is_empty())
}
