// Connects waiting threads with the owners of their locks.

import json { Json }
import ./dump { Thread }

// An owner is unknown if no thread that was read holds the lock.
pub type Owner = unknown | known(Holder) | several
pub data Holder { thread: Size }
pub Owner is Json { tag = :member("kind") }

pub data Wait { thread: Size, lock: Text, owner: Owner }
pub Wait is Json

pub spec fn is_holder(threads: [Thread], at: Int, lock: Str) -> Bool {
  0 <= at < threads.size and threads[at].holds.has(lock)
}

pub spec fn is_only_holder(threads: [Thread], at: Int, lock: Str) -> Bool {
  is_holder(threads, at, lock)
    and every other in 0..threads.size { other == at or not is_holder(threads, other, lock) }
}

pub spec fn is_owner(threads: [Thread], owner: Owner, lock: Str) -> Bool {
  match owner {
    :unknown => every at in 0..threads.size { not is_holder(threads, at, lock) }
    :known(holder) => is_only_holder(threads, holder.thread, lock)
    :several => any a in 0..threads.size {
      any b in 0..a { is_holder(threads, a, lock) and is_holder(threads, b, lock) }
    }
  }
}

// Every wait of these threads is listed with its true owner, and nothing else is.
pub spec fn are_waits(threads: [Thread], waits: [Wait]) -> Bool {
  (every wait in waits {
    wait.thread < threads.size
      and threads[wait.thread].waits_for == wait.lock
      and is_owner(threads, wait.owner, wait.lock)
  })
    and every at, thread in threads {
      thread.waits_for is none or any wait in waits { wait.thread == at }
    }
}

pub fn find_waits(threads: [Thread]) -> List<Wait> {
  claim are_waits(threads, result)

  holders = find_holders(threads)
  var waits = List<Wait>()
  for at, thread in threads {
    lock = thread.waits_for else continue
    owner = if holders.get(lock) is some(found) { owner_among(found) } else { :unknown }
    prove is_owner(threads, owner, lock)
    waits.push(Wait { thread: at, lock, owner })
  }

  waits
}

fn owner_among(holders: [Size]) -> Owner {
  match holders {
    [] => :unknown
    [thread] => :known(Holder { thread })
    else => :several
  }
}

spec fn is_listed(holders: Map<Text, List<Size>>, at: Int, lock: Str) -> Bool {
  holders.get(lock) is some(found) and found.has(at)
}

// Each lock's list is in order, with no repeats, and all of its threads are below `limit`.
spec fn are_rising(holders: Map<Text, List<Size>>, limit: Int) -> Bool {
  every _, found in holders {
    every i in 0..found.size {
      found[i] < limit and every j in 0..i { found[j] < found[i] }
    }
  }
}

// Returns the threads that hold each lock.
pub fn find_holders(threads: [Thread]) -> Map<Text, List<Size>> {
  claim every lock: Text {
    every at: Size { is_listed(result, at, lock) == is_holder(threads, at, lock) }
  }

  claim are_rising(result, threads.size)

  var holders = Map<Text, List<Size>>()
  for at, thread in threads {
    invariant are_rising(holders, at)
    invariant every lock: Text {
      every other: Size {
        is_listed(holders, other, lock) == (other < at and is_holder(threads, other, lock))
      }
    }

    for i, held in thread.holds {
      invariant are_rising(holders, at + 1)
      invariant every lock: Text {
        every other: Size {
          is_listed(holders, other, lock)
            == (if other == at {
              thread.holds[..i].has(lock)
            } else {
              other < at and is_holder(threads, other, lock)
            })
        }
      }

      edit found = holders.get_or_insert(held, [])
      if found.last() != at { found.push(at) }
    }
  }

  holders
}
