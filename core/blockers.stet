// Gathers the waiting threads under whatever is at the end of their chains.

part blockers_lemmas

import json { Json }
import ./chains { Chains, End, after_waits, is_rising }
import ./dump { Dump, Group, Thread }
import ./locks { Wait, is_holder, links }

pub type Cause =
  | thread          // A thread holds a lock, and waits for none.
  | cut_off_thread  // The same, but the dump stopped inside it, so its wait may be missing.
  | deadlock
  | unknown_owner
  | several_owners

// A blocker has the first of these that fits.
pub type Trend =
  | frozen       // It continues, and blames at least one thread, and all that it blames are stuck.
  | busy         // It continues, and a thread that it blames has moved.
  | lasting      // It continues.
  | handed_over  // It's one thread, which has a waited-for lock that another had before.
  | new          // This dump and the previous are both whole.
  | unsure

// A thread that was a lock's only holder in an earlier report.
pub data LikelyOwner {
  dumps_ago: Int,  // This is 1 for the previous report.
  thread: Size,    // This is a position in that report's threads, and not in this one's.

  // These are as that report had them, but after 200 characters the rest is replaced by "…".
  id: Text,
  name: Text,
}

pub data Blocker {
  cause: Cause,
  threads: List<Size>,       // These are to blame. There are none if the owner is unknown.
  lock: Text? = none,        // This is set if the lock's owner is unknown, or it has several.
  held_up: List<Size> = [],  // A deadlock holds up its own threads too.

  // The rest come from comparing reports. The defaults are those of a Reader's first report.
  continues: Size? = none,  // This is a position in the previous report's blockers.
  dumps: Int = 1,           // This many reports in a row have had it, counting this one.
  trend: Trend = :unsure,

  // For one thread, its whole stacks in those reports share this many outermost frames. It's none
  // unless this stack and an earlier one are whole.
  steady_frames: Size? = none,

  // Only an unknown owner in a dump that's cut short can have one.
  likely_owner: LikelyOwner? = none,
}

pub Blocker is Json

// Returns the thread to blame, if the blocker is one thread.
pub fn Blocker.lone_thread(self) -> Size? {
  if @cause is :thread | :cut_off_thread { @threads.first() } else { none }
}

// The dump bears out the blocker's cause, its threads and its lock.
pub spec fn is_real(threads: [Thread], groups: [Group], blocker: Blocker) -> Bool {
  match blocker.cause {
    :thread | :cut_off_thread => blocker.lock is none
      and blocker.threads is [last]
      and last < threads.size
      and threads[last].waits_for is none
      and groups[threads[last].group].stack.is_cut_off == (blocker.cause == :cut_off_thread)
    :deadlock => blocker.lock is none
      and locks.is_deadlock(threads, blocker.threads)
      and chains.has_no_repeats(blocker.threads)
    :unknown_owner | :several_owners => blocker.lock is some(lock)
      and is_rising(blocker.threads, threads.size)
      and (every at in 0..threads.size { blocker.threads.has(at) == is_holder(threads, at, lock) })
      and if blocker.cause == :unknown_owner {
        blocker.threads.size == 0
      } else {
        blocker.threads.size > 1
      }
  }
}

// A chain that gets to this thread has reached the blocker.
pub spec fn is_at(threads: [Thread], thread: Int, blocker: Blocker) -> Bool {
  0 <= thread < threads.size
    and if blocker.lock is some(lock) {
      threads[thread].waits_for == lock
    } else {
      blocker.threads.has(thread)
    }
}

pub spec fn is_waiting(threads: [Thread], thread: Int) -> Bool {
  0 <= thread < threads.size and threads[thread].waits_for is not none
}

pub spec fn is_held_up(threads: [Thread], thread: Int, blocker: Blocker) -> Bool {
  opaque
  is_waiting(threads, thread) and any steps: Size {
    is_at(threads, after_waits(links(threads), thread, steps), blocker)
  }
}

// The blocker is real, and it lists just the threads whose waits lead to it.
pub spec fn is_blocker(threads: [Thread], groups: [Group], blocker: Blocker) -> Bool {
  opaque
  is_real(threads, groups, blocker)
    and blocker.held_up.size > 0
    and is_rising(blocker.held_up, threads.size)
    and every at in 0..threads.size { blocker.held_up.has(at) == is_held_up(threads, at, blocker) }
}

// Each waiting thread is held up by exactly one of the blockers.
pub spec fn are_blockers(threads: [Thread], groups: [Group], blockers: [Blocker]) -> Bool {
  (every blocker in blockers { is_blocker(threads, groups, blocker) })
    and every at in 0..threads.size {
      blockers.count(blocker => blocker.held_up.has(at))
        == if is_waiting(threads, at) { 1 } else { 0 }
    }
}

pub spec fn is_worst_first(blockers: [Blocker]) -> Bool {
  every i in 1..blockers.size { blockers[i - 1].held_up.size >= blockers[i].held_up.size }
}

// Whatever the rules above say, each thread that's blamed holds a lock that one of the held-up
// threads is waiting for.
pub spec fn blames_only_holders(threads: [Thread], blocker: Blocker) -> Bool {
  every blamed in blocker.threads {
    any waiter in blocker.held_up {
      waiter < threads.size
        and threads[waiter].waits_for is some(lock)
        and is_holder(threads, blamed, lock)
    }
  }
}

// The lists differ only in what comes from comparing reports.
pub spec fn are_alike(found: [Blocker], followed: [Blocker]) -> Bool {
  found.size == followed.size and every at, blocker in followed { is_alike(found[at], blocker) }
}

pub spec fn is_alike(a: Blocker, b: Blocker) -> Bool {
  a.cause == b.cause and a.threads == b.threads and a.lock == b.lock and a.held_up == b.held_up
}

pub spec fn differ_only_in_likely_owners(a: [Blocker], b: [Blocker]) -> Bool {
  a.size == b.size and every at, blocker in b {
    blocker == Blocker { ..a[at], likely_owner: blocker.likely_owner }
  }
}

// Chains that stop at one lock share a root, though they end at different waiters. Each thread in
// a chain looks its root up, so a lock is given by its first waiter and not by its name, which may
// be of any length.
type Root = thread(Size) | cycle(Size) | lock(first_waiter: Size)

// The blocker that holds up the most threads comes first.
pub fn find(dump: Dump, waits: [Wait], walked: Chains) -> List<Blocker> {
  proved require locks.are_waits(dump.threads, waits) and are_chains(dump.threads, walked)
  claim are_blockers(dump.threads, dump.groups, result) and is_worst_first(result)

  holders = locks.find_holders(dump.threads)
  first_waiters = find_first_waiters(dump.threads)
  var blockers_by_root = Map<Root, Blocker>()
  for done, wait in waits {
    invariant are_gathered(
      dump,
      walked,
      if done < waits.size { waits[done].thread } else { dump.threads.size },
      blockers_by_root,
    )

    end = walked.places[wait.thread].end
    root = root_of(first_waiters, end)
    prove root_for(dump, walked, wait.thread) == root
    proof chains.reaches_its_end(links(dump.threads), walked, wait.thread)
    edit blocker =
      blockers_by_root.get_or_insert_by(root, () => blocker_at(dump, holders, walked, end))
    blocker.held_up.push(wait.thread)
  }

  proof roots_are_blockers(dump, walked, blockers_by_root)
  var blockers = blockers_by_root.values()
  blockers.sort_by(blocker => -blocker.held_up.size)
  blockers
}

// Returns, for each thread that waits, the first thread that waits for the same lock.
fn find_first_waiters(threads: [Thread]) -> List<Size?> {
  claim result.size == threads.size
  claim every at, thread in threads { result[at] == first_waiter(threads, thread.waits_for) }

  var first_waiters = List<Size?>.filled(threads.size, none), first_by_lock = Map<Str, Size>()
  for at, thread in threads {
    invariant every lock: Text { first_by_lock.get(lock) == first_waiter(threads[..at], lock) }

    if thread.waits_for is some(lock) { first_waiters[at] = first_by_lock.get_or_insert(lock, at) }
  }

  first_waiters
}

fn root_of(first_waiters: [Size?], end: End) -> Root {
  require if end is :thread(last) { last < first_waiters.size } else { true }

  match end {
    :cycle(at) => :cycle(at)
    :thread(last) => if first_waiters[last] is some(first) { :lock(first) } else { :thread(last) }
  }
}

// Says why a chain stops at this end.
fn blocker_at(dump: Dump, holders: Map<Text, List<Size>>, walked: Chains, end: End) -> Blocker {
  proved require are_chains(dump.threads, walked) and locks.are_holders(dump.threads, holders)
  proved require match end {
    :thread(last) => last < dump.threads.size and links(dump.threads)[last] is none
    :cycle(at) => at < walked.cycles.size
  }

  claim root_at(dump, end) is some(root) and stands_for(dump, walked, root, result)
  claim result.held_up.size == 0

  last = match end {
    :cycle(at) => return Blocker { cause: :deadlock, threads: walked.cycles[at] }
    :thread(last) => last
  }

  lock = dump.threads[last].waits_for else {
    cause: Cause = if dump.stack_of(last).is_cut_off { :cut_off_thread } else { :thread }
    return Blocker { cause, threads: [last] }
  }

  // If the lock had just one holder, the chain would have gone on to it.
  prove if holders.get(lock) is some(found) { found.size > 1 } by {
    if holders.get(lock) is some(found) { prove is_holder(dump.threads, found[0], lock) }
  }

  match holders.get(lock) {
    some(threads) => Blocker { cause: :several_owners, threads, lock }
    none => Blocker { cause: :unknown_owner, threads: [], lock }
  }
}
