// How blockers are followed from report to report, by the rules in README.md. trends.stet and
// likely_owners.stet are proved to agree with this, so it mustn't share any of their helpers.

import ./blockers { Blocker, LikelyOwner, Trend }
import ./chains
import ./dump { Stack, Thread }
import ./locks
import ./reported { Reported, Snapshot, last_of }
import ./stillness { appears_stuck, has_moved, is_unmoved, is_unmoved_in }

pub spec fn one_thread(blocker: Blocker) -> Size? {
  if blocker.cause is :thread | :cut_off_thread and blocker.threads is [thread] {
    thread
  } else {
    none
  }
}

// The lock is waited for, and this thread is its known owner.
pub spec fn owns_wanted(dump: Snapshot, thread: Int, lock: Str) -> Bool {
  locks.is_only_holder(dump.threads, thread, lock)
    and dump.threads.any(other => other.waits_for == lock)
}

// One of these threads has this id, and waits for this lock.
pub spec fn has_wait(dump: Snapshot, threads: [Size], id: Str, lock: Str) -> Bool {
  any at in threads {
    at < dump.threads.size and dump.threads[at].id == id and dump.threads[at].waits_for == lock
  }
}

pub spec fn is_continued(earlier: Snapshot, was: Blocker, later: Snapshot, now: Blocker) -> Bool {
  match now.cause {
    :thread | :cut_off_thread => one_thread(was) is some(a)
      and one_thread(now) is some(b)
      and a < earlier.threads.size
      and b < later.threads.size
      and earlier.threads[a].id == later.threads[b].id
      and (is_unmoved_in(earlier, a, later) or any lock: Text {
        owns_wanted(earlier, a, lock) and owns_wanted(later, b, lock)
      })
    :deadlock =>
      was.cause == :deadlock and have_same_waits(earlier, was.threads, later, now.threads)
    :unknown_owner | :several_owners => was.cause == now.cause and was.lock == now.lock
  }
}

pub spec fn have_same_waits(earlier: Snapshot, was: [Size], later: Snapshot, now: [Size]) -> Bool {
  opaque
  every id: Text {
    every lock: Text {
      has_wait(earlier, was, id, lock) == has_wait(later, now, id, lock)
    }
  }
}

// This is the position of a blocker that it continues, or else it continues none.
pub spec fn is_link(previous: Reported, latest: Snapshot, blocker: Blocker, link: Size?) -> Bool {
  if link is some(at) {
    at < previous.blockers.size
      and is_continued(previous.dump, previous.blockers[at], latest, blocker)
  } else {
    every was in previous.blockers { not is_continued(previous.dump, was, latest, blocker) }
  }
}

pub spec fn is_handed_over(earlier: Snapshot, later: Snapshot, blocker: Blocker) -> Bool {
  one_thread(blocker) is some(now) and any lock: Text {
    any was: Size {
      owns_wanted(later, now, lock)
        and owns_wanted(earlier, was, lock)
        and earlier.threads[was].id != later.threads[now].id
    }
  }
}

pub spec fn trend_of(
  earlier: [Reported],
  latest: Snapshot,
  is_cut_short: Bool,
  blocker: Blocker,
) -> Trend {
  previous = last_of(earlier)
  if blocker.continues is not none {
    if blocker.threads.size > 0
        and (every at in blocker.threads {
          at < latest.threads.size and appears_stuck(earlier, latest, latest.threads[at])
        }) {
      return :frozen
    }

    if any at in blocker.threads {
      at < latest.threads.size and has_moved(previous.dump, latest, latest.threads[at])
    } {
      return :busy
    }

    return :lasting
  }

  if is_handed_over(previous.dump, latest, blocker) { return :handed_over }
  if earlier.size > 0 and not previous.is_cut_short and not is_cut_short { :new } else { :unsure }
}

// This has the blocker's stack if it's one thread that isn't cut off, and is otherwise empty.
pub spec fn whole_stack(dump: Snapshot, blocker: Blocker) -> List<Stack> {
  if one_thread(blocker) is some(at)
      and dump.threads.get(at) is some(thread)
      and dump.stack(thread) is some(stack)
      and not stack.is_cut_off {
    [stack]
  } else {
    []
  }
}

// The whole stacks of the last report's blocker at this position, over all its reports in a row.
pub spec fn stacks_of(earlier: [Reported], link: Size?) -> List<Stack> {
  at = link else return []
  last = earlier.last() else return []
  blocker = last.blockers.get(at) else return []
  stacks_of(earlier[..earlier.size - 1], blocker.continues) + whole_stack(last.dump, blocker)
}

// The two have the same outermost frames, for at least this many.
pub spec fn share(a: [Text], b: [Text], count: Int) -> Bool {
  0 <= count <= a.size and count <= b.size and a[a.size - count..] == b[b.size - count..]
}

// The stacks all have this many outermost frames in common, and no more.
pub spec fn have_in_common(stacks: [Stack], count: Int) -> Bool {
  opaque
  (every stack in stacks { share(stacks[0].frames, stack.frames, count) })
    and any stack in stacks { not share(stacks[0].frames, stack.frames, count + 1) }
}

pub spec fn is_steady_count(before: [Stack], now: [Stack], steady_frames: Size?) -> Bool {
  if before.size > 0 and now.size > 0 {
    steady_frames is some(count) and have_in_common(before + now, count)
  } else {
    steady_frames is none
  }
}

// It's all of a text of up to 200 characters, or else the first 200 and an ellipsis.
pub spec fn is_shortened(shown: Str, text: Str) -> Bool {
  opaque
  if text.char_count() <= 200 { return shown == text }
  shown.bytes.strip_suffix("…") is some(start)
    and text.bytes.starts_with(start)
    and start.char_count() == 200
}

// The dump has this thread, with this id and name, as the lock's only holder.
pub spec fn held_alone(dump: Snapshot, owner: LikelyOwner, lock: Str) -> Bool {
  locks.is_only_holder(dump.threads, owner.thread, lock)
    and is_shortened(owner.id, dump.threads[owner.thread].id)
    and is_shortened(owner.name, dump.threads[owner.thread].name)
}

// This is all of the id of a thread in an earlier report, where the last one was 1 dump ago.
pub spec fn id_seen(earlier: [Reported], dumps_ago: Int, thread: Int) -> Text? {
  report = try earlier.get(earlier.size - dumps_ago)
  (try report.dump.threads.get(thread)).id
}

// The dump has a thread with this id, which isn't cut off.
pub spec fn shows_whole(dump: Snapshot, id: Text?) -> Bool {
  any thread in dump.threads {
    thread.id == id and dump.stack(thread) is some(stack) and not stack.is_cut_off
  }
}

// This is the likely owner for a blocker that is an unknown owner in a cut dump.
pub spec fn is_likely_owner(
  earlier: [Reported],
  latest: Snapshot,
  lock: Text?,
  link: Size?,
  owner: LikelyOwner?,
) -> Bool {
  opaque
  previous = last_of(earlier)
  held = lock else return owner is none
  if any at: Size {
    locks.is_only_holder(previous.dump.threads, at, held)
      and shows_whole(latest, id_seen(earlier, 1, at))
  } {
    return owner is none
  }

  if any at: Size { locks.is_only_holder(previous.dump.threads, at, held) } {
    return owner is some(now) and now.dumps_ago == 1 and held_alone(previous.dump, now, held)
  }

  if link is some(at)
      and previous.blockers.get(at)?.likely_owner is some(was)
      and not shows_whole(latest, id_seen(earlier, was.dumps_ago + 1, was.thread)) {
    return owner is some(now)
      and now.dumps_ago == was.dumps_ago + 1
      and now.thread == was.thread
      and now.id == was.id
      and now.name == was.name
  }

  owner is none
}

// Whatever the rule above says, the report that is said to have seen a likely owner bears it out.
pub spec fn was_seen(earlier: [Reported], lock: Text?, likely_owner: LikelyOwner?) -> Bool {
  owner = likely_owner else return true
  lock is some(held)
    and 1 <= owner.dumps_ago <= earlier.size
    and held_alone(earlier[earlier.size - owner.dumps_ago].dump, owner, held)
}

// This is just what the blocker should have for a likely owner.
pub spec fn is_rightly_named(
  earlier: [Reported],
  latest: Snapshot,
  is_cut_short: Bool,
  blocker: Blocker,
  owner: LikelyOwner?,
) -> Bool {
  was_seen(earlier, blocker.lock, owner)
    and if is_cut_short and blocker.cause == :unknown_owner {
      is_likely_owner(earlier, latest, blocker.lock, blocker.continues, owner)
    } else {
      owner is none
    }
}

// All else that the blocker says about earlier reports is right.
pub spec fn is_followed(
  earlier: [Reported],
  latest: Snapshot,
  is_cut_short: Bool,
  blocker: Blocker,
) -> Bool {
  opaque
  previous = last_of(earlier)
  is_link(previous, latest, blocker, blocker.continues)
    and blocker.trend == trend_of(earlier, latest, is_cut_short, blocker)
    and is_steady_count(
      stacks_of(earlier, blocker.continues),
      whole_stack(latest, blocker),
      blocker.steady_frames,
    )
    and blocker.dumps
      == if blocker.continues is some(at) { previous.blockers[at].dumps + 1 } else { 1 }
}

pub spec fn has_cleared(previous: Reported, latest: Reported, at: Size) -> Bool {
  not latest.is_cut_short
    and at < previous.blockers.size
    and (every blocker in latest.blockers { blocker.continues != at })
    and (previous.blockers[at].threads.size == 0 or any thread in previous.blockers[at].threads {
      not is_unmoved_in(previous.dump, thread, latest.dump)
    })
    and not latest.dump.threads.any(thread => {
      thread.waits_for is some(lock)
        and has_wait(previous.dump, previous.blockers[at].held_up, thread.id, lock)
    })
}

pub spec fn are_cleared(previous: Reported, latest: Reported, cleared: [Size]) -> Bool {
  opaque
  chains.is_rising(cleared, previous.blockers.size)
    and every at: Size { cleared.has(at) == has_cleared(previous, latest, at) }
}

pub spec fn are_followed(earlier: [Reported], latest: Reported, cleared: [Size]) -> Bool {
  opaque
  (every blocker in latest.blockers {
    is_followed(earlier, latest.dump, latest.is_cut_short, blocker)
      and is_rightly_named(earlier, latest.dump, latest.is_cut_short, blocker, blocker.likely_owner)
  }) and are_cleared(last_of(earlier), latest, cleared)
}

// Whatever the rules above say, each thread that a frozen blocker blames is unmoved.
pub proof fn frozen_is_unmoved(
  earlier: [Reported],
  latest: Reported,
  cleared: [Size],
  blocker: Blocker,
) {
  require are_followed(earlier, latest, cleared), latest.blockers.has(blocker)
  require blocker.trend == :frozen
  claim every at in blocker.threads {
    any was in last_of(earlier).dump.threads {
      is_unmoved(last_of(earlier).dump, was, latest.dump, latest.dump.threads[at])
    }
  }
}

// No thread is still waiting as it did behind a blocker that has cleared.
pub proof fn cleared_holds_nobody_up(
  earlier: [Reported],
  latest: Reported,
  cleared: [Size],
  at: Size,
) {
  require are_followed(earlier, latest, cleared), cleared.has(at)

  spec previous = last_of(earlier)
  claim every held_up in previous.blockers[at].held_up {
    if previous.dump.threads.get(held_up) is some(was) and was.waits_for is not none {
      every now in latest.dump.threads { now.id != was.id or now.waits_for != was.waits_for }
    }
  }
}

// A hang is never taken for recovery: a blocker whose threads are all unmoved hasn't cleared.
pub proof fn unmoved_has_not_cleared(
  earlier: [Reported],
  latest: Reported,
  cleared: [Size],
  at: Size,
) {
  spec previous = last_of(earlier)

  require are_followed(earlier, latest, cleared), at < previous.blockers.size
  require previous.blockers[at].threads.size > 0
  require every blamed in previous.blockers[at].threads {
    previous.dump.threads.get(blamed) is some(was)
      and any now in latest.dump.threads { is_unmoved(previous.dump, was, latest.dump, now) }
  }

  claim not cleared.has(at)
}

// What a cut dump lacks is never taken for news.
pub proof fn cut_dump_has_no_news(earlier: [Reported], latest: Reported, cleared: [Size]) {
  require are_followed(earlier, latest, cleared), latest.is_cut_short
  claim cleared.size == 0 and every blocker in latest.blockers { blocker.trend != :new }
}

// A whole dump would show the owner, so nobody is suggested.
pub proof fn whole_dump_has_no_likely_owner(
  earlier: [Reported],
  latest: Reported,
  cleared: [Size],
) {
  require are_followed(earlier, latest, cleared), not latest.is_cut_short
  claim every blocker in latest.blockers { blocker.likely_owner is none }
}

// Nobody is suggested whose locks the same dump lists in full.
pub proof fn likely_owner_is_not_shown_whole(
  earlier: [Reported],
  latest: Reported,
  cleared: [Size],
  blocker: Blocker,
) {
  require are_followed(earlier, latest, cleared), latest.blockers.has(blocker)
  claim if blocker.likely_owner is some(owner) {
    every thread in latest.dump.threads {
      if thread.id == earlier[earlier.size - owner.dumps_ago].dump.threads[owner.thread].id {
        latest.dump.stack(thread)?.is_cut_off != false
      }
    }
  }
}
