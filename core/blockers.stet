// Gathers the waiting threads under whatever is at the end of their chains.

import json { Json }
import ./chains { Chains, End }
import ./dump { Dump }
import ./locks { Wait }

pub type Cause =
  | thread          // A thread holds a lock, and waits for none.
  | cut_off_thread  // The same, but the dump stopped inside it, so its wait may be missing.
  | deadlock
  | unknown_owner
  | several_owners

pub data Blocker {
  cause: Cause,
  threads: List<Size>,  // These are to blame. There are none if the owner is unknown.
  lock: Text? = none,   // This is set if the lock's owner is unknown, or it has several.
  held_up: List<Size>,  // A deadlock holds up its own threads too.
}

pub Blocker is Json

// Chains that stop at one lock share a root, though they end at different waiters.
type Root = thread(Size) | cycle(Size) | lock(Text)

// The blocker that holds up the most threads comes first.
pub fn find(dump: Dump, waits: [Wait], followed: Chains) -> List<Blocker> {
  var waiters_by_root = Map<Root, List<Size>>()
  for wait in waits {
    root = root_of(dump, followed.places[wait.thread].end)
    waiters_by_root.get_or_insert(root, []).push(wait.thread)
  }

  holders = locks.find_holders(dump.threads)
  var blockers = waiters_by_root.map((root, held_up) => match root {
    :cycle(at) => Blocker { cause: :deadlock, threads: followed.cycles[at], held_up }
    :thread(thread) => {
      cause: Cause = if dump.stack_of(thread).is_cut_off { :cut_off_thread } else { :thread }
      Blocker { cause, threads: [thread], held_up }
    }
    :lock(lock) => match holders.get(lock) {
      some(threads) => Blocker { cause: :several_owners, threads, lock, held_up }
      none => Blocker { cause: :unknown_owner, threads: [], lock, held_up }
    }
  })

  blockers.sort_by(blocker => -blocker.held_up.size)
  blockers
}

fn root_of(dump: Dump, end: End) -> Root {
  match end {
    :cycle(at) => :cycle(at)
    :thread(last) => if dump.threads[last].waits_for is some(lock) {
      :lock(lock)
    } else {
      :thread(last)
    }
  }
}
