// Why gathering threads by the roots of their chains gives the right blockers.

part of blockers

spec fn are_chains(threads: [Thread], walked: Chains) -> Bool {
  chains.are_places(links(threads), walked.cycles, walked.places)
    and chains.are_cycles(links(threads), walked.cycles, walked.places)
    and every place in walked.places {
      chains.is_in_range(links(threads), walked.cycles, place.end)
    }
}

spec fn first_waiter(threads: [Thread], lock: Text?) -> Size? {
  if lock is none { return none }
  Size.of(try threads.find_where(thread => thread.waits_for == lock))
}

spec fn root_for(dump: Dump, walked: Chains, thread: Int) -> Root? {
  root_at(dump, (try walked.places.get(thread)).end)
}

spec fn root_at(dump: Dump, end: End) -> Root? {
  match end {
    :cycle(at) => :cycle(at)
    :thread(last) => if first_waiter(dump.threads, (try dump.threads.get(last)).waits_for)
        is some(first) {
      :lock(first)
    } else {
      :thread(last)
    }
  }
}

// This leaves out `held_up`, so that adding a thread there plainly keeps it true.
spec fn stands_for(dump: Dump, walked: Chains, root: Root, blocker: Blocker) -> Bool {
  describes(dump, walked, root, Blocker { ..blocker, held_up: [] })
}

spec fn describes(dump: Dump, walked: Chains, root: Root, blocker: Blocker) -> Bool {
  opaque
  is_real(dump.threads, dump.groups, blocker) and match root {
    :thread(last) => blocker.cause is :thread | :cut_off_thread and blocker.threads[0] == last
    :cycle(at) => blocker.cause == :deadlock
      and at < walked.cycles.size
      and blocker.threads == walked.cycles[at]
    :lock(first) => first_waiter(dump.threads, blocker.lock) == first
  }
}

// Each waiting thread below the limit is listed under its root, and nothing else is.
spec fn are_gathered(dump: Dump, walked: Chains, limit: Int, found: Map<Root, Blocker>) -> Bool {
  (every root, blocker in found {
    stands_for(dump, walked, root, blocker)
      and blocker.held_up.size > 0
      and is_rising(blocker.held_up, limit)
      and every at in blocker.held_up {
        is_waiting(dump.threads, at) and root_for(dump, walked, at) == root
      }
  })
    and every at in 0..limit {
      if is_waiting(dump.threads, at) {
        root_for(dump, walked, at) is some(root)
          and found.get(root) is some(blocker)
          and blocker.held_up.has(at)
      }
    }
}

proof fn roots_are_blockers(dump: Dump, walked: Chains, found: Map<Root, Blocker>) {
  require are_chains(dump.threads, walked), are_gathered(dump, walked, dump.threads.size, found)
  claim are_blockers(dump.threads, dump.groups, found.values())

  prove every root, blocker in found { is_blocker(dump.threads, dump.groups, blocker) } by {
    prove every at in 0..dump.threads.size {
      is_held_up(dump.threads, at, blocker)
        == (is_waiting(dump.threads, at) and root_for(dump, walked, at) == root)
    } by {
      root_is_reached(dump, walked, root, blocker, at)
    }
  }
}

proof fn root_is_reached(dump: Dump, walked: Chains, root: Root, blocker: Blocker, thread: Int) {
  require are_chains(dump.threads, walked), stands_for(dump, walked, root, blocker)
  require 0 <= thread < dump.threads.size

  spec next = links(dump.threads)
  claim (root_for(dump, walked, thread) == root) == any steps: Size {
    is_at(dump.threads, after_waits(next, thread, steps), blocker)
  }

  if root_for(dump, walked, thread) == root {
    chains.reaches_its_end(next, walked, thread)
  } else {
    prove every steps: Size {
      not is_at(dump.threads, after_waits(next, thread, steps), blocker)
    } by {
      chains.keeps_its_end(next, walked, thread, steps)
      is_at_root(dump, walked, root, blocker, after_waits(next, thread, steps))
    }
  }
}

proof fn is_at_root(dump: Dump, walked: Chains, root: Root, blocker: Blocker, thread: Int) {
  require are_chains(dump.threads, walked), stands_for(dump, walked, root, blocker)
  require is_at(dump.threads, thread, blocker)
  claim root_for(dump, walked, thread) == root

  unfold describes(dump, walked, root, Blocker { ..blocker, held_up: [] })
  if blocker.cause == :several_owners and blocker.lock is some(lock) {
    prove is_holder(dump.threads, blocker.threads[0], lock)
    prove is_holder(dump.threads, blocker.threads[1], lock)
  }

  if root is not :cycle(_) {
    if links(dump.threads)[thread] is some(owner) {
      prove locks.waits_on(dump.threads, thread, owner)
    }
  }
}

pub proof fn nobody_else_is_blamed(dump: Dump, blocker: Blocker) {
  require is_blocker(dump.threads, dump.groups, blocker)
  claim blames_only_holders(dump.threads, blocker)

  unfold is_blocker(dump.threads, dump.groups, blocker)
  prove is_held_up(dump.threads, blocker.held_up[0], blocker)
  prove every i, blamed in blocker.threads { is_waited_for(dump.threads, blocker, blamed) } by {
    if blocker.cause == :deadlock {
      waiter = blocker.threads[if i == 0 { blocker.threads.size - 1 } else { i - 1 }]
      is_listed(dump, blocker, waiter, 0)
    } else {
      prove every steps: Size {
        if is_at(
          dump.threads,
          after_waits(links(dump.threads), blocker.held_up[0], steps),
          blocker,
        ) {
          is_waited_for(dump.threads, blocker, blamed)
        }
      } by {
        last_wait_is_for(dump, blocker, blamed, blocker.held_up[0], steps)
      }
    }
  }
}

spec fn is_waited_for(threads: [Thread], blocker: Blocker, blamed: Int) -> Bool {
  any waiter in blocker.held_up {
    waiter < threads.size
      and threads[waiter].waits_for is some(lock)
      and is_holder(threads, blamed, lock)
  }
}

proof fn is_listed(dump: Dump, blocker: Blocker, thread: Int, steps: Size) {
  require is_blocker(dump.threads, dump.groups, blocker), is_waiting(dump.threads, thread)
  require is_at(dump.threads, after_waits(links(dump.threads), thread, steps), blocker)
  claim blocker.held_up.has(thread)
}

// The last wait on the way to a blocker is for a lock that the blamed thread holds.
proof fn last_wait_is_for(dump: Dump, blocker: Blocker, blamed: Size, thread: Int, steps: Size) {
  require is_blocker(dump.threads, dump.groups, blocker),
    blocker.cause != :deadlock,
    blocker.threads.has(blamed)
  require is_waiting(dump.threads, thread)
  require is_at(dump.threads, after_waits(links(dump.threads), thread, steps), blocker)
  claim is_waited_for(dump.threads, blocker, blamed)
  decreases steps

  is_listed(dump, blocker, thread, steps)
  if steps > 0 and links(dump.threads)[thread] is some(owner) {
    prove locks.waits_on(dump.threads, thread, owner)
    if is_waiting(dump.threads, owner) { last_wait_is_for(dump, blocker, blamed, owner, steps - 1) }
  }
}

pub proof fn alike_are_blockers(dump: Dump, found: [Blocker], followed: [Blocker]) {
  require are_blockers(dump.threads, dump.groups, found), are_alike(found, followed)
  claim are_blockers(dump.threads, dump.groups, followed)

  prove every at, blocker in followed { is_blocker(dump.threads, dump.groups, blocker) } by {
    alike_is_blocker(dump, found[at], blocker)
  }

  prove every at in 0..dump.threads.size {
    followed.count(blocker => blocker.held_up.has(at))
      == found.count(blocker => blocker.held_up.has(at))
  }
}

proof fn alike_is_blocker(dump: Dump, a: Blocker, b: Blocker) {
  require is_blocker(dump.threads, dump.groups, a), is_alike(a, b)
  claim is_blocker(dump.threads, dump.groups, b)
}
