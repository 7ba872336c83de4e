// Compares each dump with the previous one, to find the threads that appear stuck and to follow the
// blockers.

import ./blockers { Blocker }
import ./continuity { are_followed }
import ./counts { one_more }
import ./dump { Dump, Thread }
import ./locks { Wait }
import ./reported { Reported, last_of, snapshot_of }
import ./stillness { are_stuck, are_stuck_below, run_length }
import ./stuck { Stuck }
import ./trends { Movement, Trail }

// What a dump shows beside the earlier ones.
pub data Comparison { stuck: List<Stuck>, blockers: List<Blocker>, cleared: List<Size> }

pub type History {
  pub readonly previous: Dump = Dump(),
  dumps_unchanged: List<Int> = [],  // This has a count for each thread of the previous dump.
  trail: Trail = Trail(),
  pub readonly seen: ProofOnly<List<Reported>> = proof_only([]),  // This has every report so far.
}
  claim @trail.is_left_by(@seen, @previous)
  claim @dumps_unchanged.size == @previous.threads.size
  claim every at, thread in @previous.threads {
    @seen.size > 0
      and @dumps_unchanged[at]
        == run_length(@seen[..@seen.size - 1], snapshot_of(@previous), thread)
  }

pub fn History.new() -> History {
  claim result.seen.size == 0

  History {}
}

// The earlier dump has this same thread, with the same state, whole stack and locks.
pub spec fn has_not_moved(earlier: Dump, later: Dump, thread: Size) -> Bool {
  thread < later.threads.size and any was in earlier.threads {
    was.id == later.threads[thread].id
      and was.name == later.threads[thread].name
      and was.state == later.threads[thread].state
      and was.holds == later.threads[thread].holds
      and was.waits_for == later.threads[thread].waits_for
      and earlier.groups[was.group].stack == later.groups[later.threads[thread].group].stack
      and not earlier.groups[was.group].stack.is_cut_off
  }
}

// Compares this dump and its blockers with the previous, and keeps them to compare with the next.
pub fn History.advance(
  edit self,
  take dump: Dump,
  is_cut_short: Bool,
  waits: [Wait],
  found: [Blocker],
) -> Comparison {
  spec earlier_dumps = old @seen
  spec latest = snapshot_of(old dump)
  proved require locks.are_waits(dump.threads, waits)
  proved require blockers.are_blockers(dump.threads, dump.groups, found)
  claim blockers.are_alike(found, result.blockers)
  claim @seen
    == earlier_dumps + [Reported { dump: latest, is_cut_short, blockers: result.blockers }]
  claim are_stuck(earlier_dumps, latest, result.stuck)
  claim are_followed(earlier_dumps, last_of(@seen), result.cleared)
  claim every stuck in result.stuck { has_not_moved(old @previous, old dump, stuck.thread) }
  claim identical(@previous, old dump)

  proof trends.blockers_are_in(dump, found)
  earlier_by_id = positions_by_id(@previous)

  wanted_locks = Set.of(waits.map(wait => wait.lock))
  prove every lock: Text {
    wanted_locks.has(lock) == dump.threads.any(other => other.waits_for == lock)
  }

  var stuck = List<Stuck>(), dumps_unchanged = List<Int>(), movements = List<Movement>()
  for at, thread in dump.threads {
    invariant are_stuck_below(at, earlier_dumps, latest, stuck)
    invariant trends.are_movements(at, earlier_dumps, dump, movements)
    invariant dumps_unchanged.size == at and every done in 0..at {
      dumps_unchanged[done] == run_length(earlier_dumps, latest, dump.threads[done])
    }

    prove @previous.threads.find_where(each => each.id == thread.id) == earlier_by_id.get(thread.id)
    var dumps = 1, is_unmoved = false, is_stuck = false, has_changed = false
    earlier = earlier_by_id.get(thread.id)
    if earlier is some(was) {
      is_unmoved = is_unchanged(@previous, was, dump, at)
      if is_unmoved {
        dumps = one_more(@dumps_unchanged[was])
        is_stuck = should_be_moving(thread, dump.stack_of(at).frames, wanted_locks)
      } else {
        has_changed = not @previous.stack_of(was).is_cut_off and not dump.stack_of(at).is_cut_off
      }
    }

    prove dumps == run_length(earlier_dumps, latest, thread)
    prove is_stuck == stillness.appears_stuck(earlier_dumps, latest, thread)
    prove has_changed == continuity.has_changed(snapshot_of(@previous), latest, thread)
    dumps_unchanged.push(dumps)
    movements.push(Movement { earlier, is_unmoved, is_stuck, has_changed })
    if is_stuck { stuck.push(Stuck { thread: at, dumps }) }
  }

  trail = @trail.follow(@seen, @previous, dump, is_cut_short, waits, movements, found)
  spec report = Reported { dump: latest, is_cut_short, blockers: trail.blockers }
  cleared = @trail.find_cleared(@previous, trail, dump, movements)
  self = History {
    previous: dump,
    dumps_unchanged,
    trail,
    seen: proof_only(earlier_dumps + [report]),
  }

  Comparison { stuck, blockers: @trail.blockers, cleared }
}

fn positions_by_id(dump: Dump) -> Map<Str, Size> {
  claim every id, at in result { at < dump.threads.size and dump.threads[at].id == id }
  claim every at, thread in dump.threads { result.get(thread.id) == at }

  var positions = Map<Str, Size>()
  for at, thread in dump.threads { positions[thread.id] = at }
  positions
}

// The name is compared too, since a system may give a dead thread's id to a new one.
fn is_unchanged(earlier: Dump, earlier_at: Size, later: Dump, later_at: Size) -> Bool {
  require earlier_at < earlier.threads.size, later_at < later.threads.size
  claim result == stillness.is_same(
    snapshot_of(earlier),
    earlier.threads[earlier_at],
    snapshot_of(later),
    later.threads[later_at],
  )

  was = earlier.threads[earlier_at]
  now = later.threads[later_at]
  stack = later.stack_of(later_at)
  was.id == now.id
    and was.name == now.name
    and was.state == now.state
    and was.holds == now.holds
    and was.waits_for == now.waits_for
    and not stack.is_cut_off
    and earlier.stack_of(earlier_at) == stack
}

// An idle pool thread is meant to stand still, and a thread with no frames gives no sign either
// way. But any thread matters if it waits for a lock, or another waits for one of its locks.
fn should_be_moving(thread: Thread, frames: [Text], wanted_locks: Set<Text>) -> Bool {
  thread.waits_for is not none
    or thread.holds.any(lock => wanted_locks.has(lock))
    or (thread.state != :idle and not frames.is_empty())
}
