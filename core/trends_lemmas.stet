// The terms that trends.stet's claims use for blockers, lock owners, trails, steady frames and
// identities, and the lemmas about them.

part of trends

// The blocker's threads are in the dump, and those that it blames are on one side of a wait.
spec fn is_in(dump: Dump, blocker: Blocker) -> Bool {
  (every at in blocker.threads {
    at < dump.threads.size and stillness.matters(snapshot_of(dump), dump.threads[at])
  })
    and (every at in blocker.held_up { at < dump.threads.size })
    and chains.has_no_repeats(blocker.threads)
    and if blocker.cause is :thread | :cut_off_thread { blocker.threads.size == 1 } else { true }
}

pub spec fn are_in(dump: Dump, found: [Blocker]) -> Bool {
  every blocker in found { is_in(dump, blocker) }
}

pub proof fn blockers_are_in(dump: Dump, found: [Blocker]) {
  require blockers.are_blockers(dump.threads, dump.groups, found)
  claim are_in(dump, found)

  prove every blocker in found { is_in(dump, blocker) } by {
    blockers.nobody_else_is_blamed(dump, blocker)
  }
}

spec fn are_owners(dump: Dump, owners: Map<Text, Size>) -> Bool {
  every lock: Text {
    every thread: Size {
      (owners.get(lock) == thread) == owns_wanted(snapshot_of(dump), thread, lock)
    }
  }
}

spec fn NextDump.comes_after(self, previous: Dump) -> Bool {
  are_owners(@dump, @owners) and are_movements(previous, @dump, @movements)
}

spec fn Trail.describes(self, dump: Dump) -> Bool {
  are_in(dump, @blockers) and are_owners(dump, @owners)
}

spec fn Trail.reported(self, dump: Dump) -> Reported {
  Reported { dump: snapshot_of(dump), is_cut_short: not @is_whole, blockers: @blockers }
}

// This is the trail of the last of these reports, whose dump this is.
pub spec fn Trail.is_left_by(self, seen: [Reported], dump: Dump) -> Bool {
  last = last_of(seen)
  last.dump == snapshot_of(dump)
    and last.is_cut_short != @is_whole
    and blockers.differ_only_in_likely_owners(@blockers, last.blockers)
    and @describes(dump)
    and every at: Size {
      at >= @blockers.size or is_common(dump, @blockers[at], @common[at], stacks_of(seen, at))
    }
}

spec fn is_common(dump: Dump, blocker: Blocker, common: Common?, stacks: [Stack]) -> Bool {
  if one_thread(blocker) is some(at) {
    at < dump.threads.size and steady.stands_for(common, dump.stack_of(at), stacks)
  } else {
    true
  }
}

// The list has just the waits of these threads.
spec fn are_waits_of(dump: Dump, threads: [Size], waits: [(Text, Text)]) -> Bool {
  every id: Text {
    every lock: Text {
      waits.has((id, lock)) == has_wait(snapshot_of(dump), threads, id, lock)
    }
  }
}

spec fn is_sorted_waits(dump: Dump, threads: [Size], waits: [(Text, Text)]) -> Bool {
  opaque
  are_waits_of(dump, threads, waits) and waits.strictly_sorted((a, b) => a < b)
}

spec fn is_identity(dump: Dump, blocker: Blocker, identity: Identity) -> Bool {
  match identity {
    :thread(id) =>
      one_thread(blocker) is some(at) and at < dump.threads.size and dump.threads[at].id == id
    :deadlock(waits) => blocker.cause == :deadlock and is_sorted_waits(dump, blocker.threads, waits)
    :unknown_owner(lock) => blocker.cause == :unknown_owner and blocker.lock == lock
    :several_owners(lock) => blocker.cause == :several_owners and blocker.lock == lock
  }
}

spec fn are_positions(dump: Dump, found: [Blocker], positions: Map<Identity, Size>) -> Bool {
  (every identity, at in positions { at < found.size and is_identity(dump, found[at], identity) })
    and every blocker in found {
      any identity, _ in positions { is_identity(dump, blocker, identity) }
    }
}

proof fn same_waits_sort_alike(
  earlier: Dump,
  was: [Size],
  a: [(Text, Text)],
  later: Dump,
  now: [Size],
  b: [(Text, Text)],
) {
  about is_sorted_waits(earlier, was, a), is_sorted_waits(later, now, b)

  require is_sorted_waits(earlier, was, a), is_sorted_waits(later, now, b)

  claim (a == b) == have_same_waits(snapshot_of(earlier), was, snapshot_of(later), now)

  if have_same_waits(snapshot_of(earlier), was, snapshot_of(later), now) {
    prove every wait in a { b.has((wait.0, wait.1)) }
    prove every wait in b { a.has((wait.0, wait.1)) }
    same_members_sorted(a, b, (x, y) => x < y)
  }
}
