// What the main thread is waiting behind, and what is waiting behind it.

import json { Json }
import ./blockers { Blocker }
import ./chains
import ./dump { Thread }

pub data MainThread {
  thread: Size,

  // This begins with the main thread, and each thread waits for a lock that the next one holds. It
  // stops where there's no one owner to follow, or before a thread would repeat.
  chain: List<Size>,

  blocker: Size?,  // This is a position in the report's blockers, if the main thread waits.
  waiting_behind: List<Size>,  // The chains of these other threads lead to the main thread.
}

pub MainThread is Json

// These are all the other threads whose waits lead to the main one, in order.
pub spec fn are_behind(next: [Size?], main: Int, waiting: [Size]) -> Bool {
  chains.is_rising(waiting, next.size) and every thread in 0..next.size {
    waiting.has(thread) == (thread != main and chains.leads_to(next, thread, main))
  }
}

pub fn find(threads: [Thread], next: [Size?], blockers: [Blocker]) -> MainThread? {
  proved require next.size == threads.size and chains.is_closed(next)
  claim (result is none) == threads.all(thread => not thread.is_main)
  claim if result is some(found) {
    found.thread < threads.size
      and threads[found.thread].is_main
      and chains.is_whole_chain(next, found.thread, found.chain)
      and chains.has_no_repeats(found.chain)
      and are_behind(next, found.thread, found.waiting_behind)
      and found.blocker == blockers.find_where(blocker => blocker.held_up.has(found.thread))
  }

  thread = try threads.find_where(each => each.is_main)
  MainThread {
    thread,
    chain: chains.chain_from(next, thread),
    blocker: blockers.find_where(blocker => blocker.held_up.has(thread)),
    waiting_behind: chains.leading_to(next, thread),
  }
}
