// Gathers the waiting threads under whatever is at the end of their chains.

import json { Json }
import ./chains { Chains, End }
import ./dump { Dump }
import ./locks { Wait }

pub type Cause =
  | thread          // A thread holds a lock, and waits for none.
  | cut_off_thread  // The same, but the dump stopped inside it, so its wait may be missing.
  | deadlock
  | unknown_owner
  | several_owners

pub data Blocker {
  cause: Cause,
  threads: List<Size>,       // These are to blame. There are none if the owner is unknown.
  lock: Text? = none,        // This is set if the lock's owner is unknown, or it has several.
  held_up: List<Size> = [],  // A deadlock holds up its own threads too.
}

pub Blocker is Json

// Chains that stop at one lock share a root, though they end at different waiters.
type Root = thread(Size) | cycle(Size) | lock(Text)

// The blocker that holds up the most threads comes first.
pub fn find(dump: Dump, waits: [Wait], followed: Chains) -> List<Blocker> {
  proved require locks.are_waits(dump.threads, waits) and followed.places.size == dump.threads.size
  proved require every place in followed.places {
    match place.end {
      :thread(last) => last < dump.threads.size
      :cycle(at) => at < followed.cycles.size
    }
  }

  holders = locks.find_holders(dump.threads)
  var blockers_by_root = Map<Root, Blocker>()
  for wait in waits {
    end = followed.places[wait.thread].end
    edit blocker = blockers_by_root.get_or_insert_by(root_of(dump, end), () => match end {
      :cycle(at) => Blocker { cause: :deadlock, threads: followed.cycles[at] }
      :thread(last) => blocker_at(dump, holders, last)
    })

    blocker.held_up.push(wait.thread)
  }

  var blockers = blockers_by_root.values()
  blockers.sort_by(blocker => -blocker.held_up.size)
  blockers
}

fn root_of(dump: Dump, end: End) -> Root {
  require if end is :thread(last) { last < dump.threads.size } else { true }

  match end {
    :cycle(at) => :cycle(at)
    :thread(last) => if dump.threads[last].waits_for is some(lock) {
      :lock(lock)
    } else {
      :thread(last)
    }
  }
}

// Says why a chain stops at this thread.
fn blocker_at(dump: Dump, holders: Map<Text, List<Size>>, last: Size) -> Blocker {
  require last < dump.threads.size

  lock = dump.threads[last].waits_for else {
    cause: Cause = if dump.stack_of(last).is_cut_off { :cut_off_thread } else { :thread }
    return Blocker { cause, threads: [last] }
  }

  match holders.get(lock) {
    some(threads) => Blocker { cause: :several_owners, threads, lock }
    none => Blocker { cause: :unknown_owner, threads: [], lock }
  }
}
