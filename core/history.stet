// Compares each dump with the previous one, to find the threads that appear stuck, to follow the
// blockers and to name their likely owners.

import ./blockers { Blocker }
import ./continuity { are_followed }
import ./counts { one_more }
import ./dump { Dump, Thread }
import ./likely_owners { LikelyOwners }
import ./locks { Wait }
import ./movement { Movement, are_movements }
import ./reported { Reported, last_of, snapshot_of }
import ./stillness { are_stuck, are_stuck_below, run_length }
import ./stuck { Stuck }
import ./trends { Trail }

// What a dump shows beside the earlier ones.
pub data Comparison { stuck: List<Stuck>, blockers: List<Blocker>, cleared: List<Size> }

pub type History {
  pub readonly previous: Dump = Dump(),
  dumps_unmoved: List<Int> = [],  // This has a count for each thread of the previous dump.
  trail: Trail = Trail(),
  likely_owners: LikelyOwners = LikelyOwners(),
  pub readonly seen: ProofOnly<List<Reported>> = proof_only([]),  // This has every report so far.
}
  claim @trail.is_left_by(@seen, @previous) and @likely_owners.are_left_by(@seen)
  claim @dumps_unmoved.size == @previous.threads.size
  claim every at, thread in @previous.threads {
    @seen.size > 0
      and @dumps_unmoved[at] == run_length(@seen[..@seen.size - 1], snapshot_of(@previous), thread)
  }

pub fn History.new() -> History {
  claim result.seen.size == 0

  History {}
}

// Compares this dump and its blockers with the previous, and keeps them to compare with the next.
pub fn History.advance(
  edit self,
  take dump: Dump,
  is_cut_short: Bool,
  waits: [Wait],
  found: [Blocker],
) -> Comparison {
  spec earlier_dumps = old @seen
  spec latest = snapshot_of(old dump)
  proved require locks.are_waits(dump.threads, waits)
  proved require blockers.are_blockers(dump.threads, dump.groups, found)
  claim blockers.are_alike(found, result.blockers)
  claim @seen
    == earlier_dumps + [Reported { dump: latest, is_cut_short, blockers: result.blockers }]
  claim are_stuck(earlier_dumps, latest, result.stuck)
  claim are_followed(earlier_dumps, last_of(@seen), result.cleared)
  claim identical(@previous, old dump)

  proof trends.blockers_are_in(dump, found)
  movements = movement.find(@previous, dump)
  dumps_unmoved = @count_unmoved(proof_only(dump), movements)
  stuck = find_stuck(@seen, dump, waits, dumps_unmoved)
  trail = @trail.follow(@seen, @previous, dump, is_cut_short, waits, movements, found)
  cleared = @trail.find_cleared(@previous, trail, dump, movements)
  likely = @likely_owners.after(@seen, @previous, dump, is_cut_short, trail.blockers)
  spec report = Reported { dump: latest, is_cut_short, blockers: likely.added_to(trail.blockers) }
  self = History {
    previous: dump,
    dumps_unmoved,
    trail,
    likely_owners: likely,
    seen: proof_only(earlier_dumps + [report]),
  }

  // The blockers are copied only now that the previous dump is freed, to need less memory.
  Comparison { stuck, blockers: @likely_owners.added_to(@trail.blockers), cleared }
}

// There is a count for each thread, of the dumps in a row that show it unmoved.
spec fn are_run_lengths(seen: [Reported], dump: Dump, counts: [Int]) -> Bool {
  counts.size == dump.threads.size and every at, thread in dump.threads {
    counts[at] == run_length(seen, snapshot_of(dump), thread)
  }
}

fn History.count_unmoved(self, dump: ProofOnly<Dump>, movements: [Movement]) -> List<Int> {
  proved require are_movements(@previous, dump, movements)
  claim are_run_lengths(@seen, dump, result)

  movements.map(each => if each is :unmoved(was) { one_more(@dumps_unmoved[was]) } else { 1 })
}

fn find_stuck(
  seen: ProofOnly<List<Reported>>,
  dump: Dump,
  waits: [Wait],
  dumps_unmoved: [Int],
) -> List<Stuck> {
  proved require locks.are_waits(dump.threads, waits) and are_run_lengths(seen, dump, dumps_unmoved)
  claim are_stuck(seen, snapshot_of(dump), result)

  wanted_locks = Set.of(waits.map(wait => wait.lock))
  prove every lock: Text {
    wanted_locks.has(lock) == dump.threads.any(other => other.waits_for == lock)
  }

  var stuck = List<Stuck>()
  for at, thread in dump.threads {
    invariant are_stuck_below(at, seen, snapshot_of(dump), stuck)

    dumps = dumps_unmoved[at]
    is_stuck = dumps > 1 and should_be_moving(thread, dump.stack_of(at).frames, wanted_locks)
    prove is_stuck == stillness.appears_stuck(seen, snapshot_of(dump), thread)
    if is_stuck { stuck.push(Stuck { thread: at, dumps }) }
  }

  stuck
}

// An idle pool thread is meant to stand still, and a thread with no frames gives no sign either
// way. But any thread matters if it waits for a lock, or another waits for one of its locks.
fn should_be_moving(thread: Thread, frames: [Text], wanted_locks: Set<Text>) -> Bool {
  thread.waits_for is not none
    or thread.holds.any(lock => wanted_locks.has(lock))
    or (thread.state != :idle and not frames.is_empty())
}
