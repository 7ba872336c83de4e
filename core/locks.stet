// Connects waiting threads with the owners of their locks.

import json { Json }
import ./chains
import ./dump { Thread }

// An owner is unknown if no thread that was read holds the lock.
pub type Owner = unknown | known(Holder) | several
pub data Holder { thread: Size }
pub Owner is Json { tag = :member("kind") }

pub data Wait { thread: Size, lock: Text, owner: Owner }
pub Wait is Json

pub spec fn is_holder(threads: [Thread], at: Int, lock: Str) -> Bool {
  0 <= at < threads.size and threads[at].holds.has(lock)
}

pub spec fn is_only_holder(threads: [Thread], at: Int, lock: Str) -> Bool {
  is_holder(threads, at, lock)
    and every other in 0..threads.size { other == at or not is_holder(threads, other, lock) }
}

pub spec fn is_owner(threads: [Thread], owner: Owner, lock: Str) -> Bool {
  match owner {
    :unknown => every at in 0..threads.size { not is_holder(threads, at, lock) }
    :known(holder) => is_only_holder(threads, holder.thread, lock)
    :several => any a in 0..threads.size {
      any b in 0..a { is_holder(threads, a, lock) and is_holder(threads, b, lock) }
    }
  }
}

// Every wait of these threads is listed once, in order and with its true owner, and nothing else
// is.
pub spec fn are_waits(threads: [Thread], waits: [Wait]) -> Bool {
  (every wait in waits {
    wait.thread < threads.size
      and threads[wait.thread].waits_for == wait.lock
      and is_owner(threads, wait.owner, wait.lock)
  })
    and every at, thread in threads {
      thread.waits_for is none or any wait in waits { wait.thread == at }
    }
    and every i in 0..waits.size {
      every j in 0..i { waits[j].thread < waits[i].thread }
    }
}

pub fn find_waits(threads: [Thread]) -> List<Wait> {
  claim are_waits(threads, result)

  holders = find_holders(threads)
  var waits = List<Wait>()
  for at, thread in threads {
    lock = thread.waits_for else continue
    owner = if holders.get(lock) is some(found) { owner_among(found) } else { :unknown }
    prove is_owner(threads, owner, lock)
    waits.push(Wait { thread: at, lock, owner })
  }

  waits
}

fn owner_among(holders: [Size]) -> Owner {
  match holders {
    [] => :unknown
    [thread] => :known(Holder { thread })
    else => :several
  }
}

// Returns the owner of each lock that is waited for, where it's known.
pub fn known_owners(waits: [Wait]) -> Map<Text, Size> {
  claim every lock, thread in result {
    any wait in waits {
      wait.lock == lock and wait.owner == :known(Holder { thread })
    }
  }

  claim every wait in waits { wait.owner is not :known(_) or result.has(wait.lock) }

  var owners = Map<Text, Size>()
  for wait in waits {
    if wait.owner is :known(holder) { owners[wait.lock] = holder.thread }
  }

  owners
}

spec fn is_listed(holders: Map<Text, List<Size>>, at: Int, lock: Str) -> Bool {
  holders.get(lock) is some(found) and found.has(at)
}

// Each lock's list has threads, which are in order, with no repeats, and all below `limit`.
spec fn are_rising(holders: Map<Text, List<Size>>, limit: Int) -> Bool {
  every _, found in holders { found.size > 0 and chains.is_rising(found, limit) }
}

// The map has each lock that is held, with just the threads that hold it.
pub spec fn are_holders(threads: [Thread], holders: Map<Text, List<Size>>) -> Bool {
  are_rising(holders, threads.size) and every lock: Text {
    every at: Size { is_listed(holders, at, lock) == is_holder(threads, at, lock) }
  }
}

pub proof fn only_holder_is_listed_alone(
  threads: [Thread],
  holders: Map<Text, List<Size>>,
  lock: Str,
) {
  require are_holders(threads, holders)
  claim every at: Size {
    is_only_holder(threads, at, lock) == (holders.get(lock) is some([only]) and only == at)
  }
}

pub fn find_holders(threads: [Thread]) -> Map<Text, List<Size>> {
  claim are_holders(threads, result)

  var holders = Map<Text, List<Size>>()
  for at, thread in threads {
    invariant are_rising(holders, at)
    invariant every lock: Text {
      every other: Size {
        is_listed(holders, other, lock) == (other < at and is_holder(threads, other, lock))
      }
    }

    for i, held in thread.holds {
      invariant are_rising(holders, at + 1)
      invariant every lock: Text {
        every other: Size {
          is_listed(holders, other, lock)
            == (if other == at {
              thread.holds[..i].has(lock)
            } else {
              other < at and is_holder(threads, other, lock)
            })
        }
      }

      edit found = holders.get_or_insert(held, [])
      if found.last() != at { found.push(at) }
    }
  }

  holders
}

// The waiter waits for a lock that the owner holds, and nobody else does.
pub spec fn waits_on(threads: [Thread], waiter: Int, owner: Int) -> Bool {
  0 <= waiter < threads.size
    and threads[waiter].waits_for is some(lock)
    and is_only_holder(threads, owner, lock)
}

// Each thread waits on the next, and the last on the first.
pub spec fn is_deadlock(threads: [Thread], cycle: [Size]) -> Bool {
  cycle.size > 0
    and (every i in 1..cycle.size { waits_on(threads, cycle[i - 1], cycle[i]) })
    and waits_on(threads, cycle[cycle.size - 1], cycle[0])
}

pub spec fn are_links(threads: [Thread], next: [Size?]) -> Bool {
  next.size == threads.size and every waiter, link in next {
    every owner: Size { (link == owner) == waits_on(threads, waiter, owner) }
  }
}

// For each thread, this has the thread that it waits on.
pub spec fn links(threads: [Thread]) -> List<Size?> {
  opaque

  claim are_links(threads, result)

  range_list(0, threads.size).map(waiter => owner_for(threads, waiter))
}

spec fn owner_for(threads: [Thread], waiter: Int) -> Size? {
  claim every owner: Size { (result == owner) == waits_on(threads, waiter, owner) }

  Size.of(try range_list(0, threads.size).find_where(owner => waits_on(threads, waiter, owner)))
}

// Returns, for each thread, the thread that it waits on.
pub fn link_threads(threads: [Thread], waits: [Wait]) -> List<Size?> {
  proved require are_waits(threads, waits)
  claim are_links(threads, result) and result == links(threads)

  var next = List<Size?>.filled(threads.size, none)
  for wait in waits {
    invariant every waiter, link in next {
      if link is some(owner) { waits_on(threads, waiter, owner) }
    }

    if wait.owner is :known(holder) { next[wait.thread] = holder.thread }
  }

  next
}
