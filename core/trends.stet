// Follows each blocker from one report to the next.

part trends_lemmas

import ./blockers { Blocker, Trend }
import ./chains
import ./continuity { has_wait, have_same_waits, one_thread, owns_wanted, stacks_of, whole_stack }
import ./counts { one_more }
import ./dump { Dump, Stack, Thread }
import ./locks { Wait }
import ./movement { Movement, are_movements }
import ./reported { Reported, last_of, snapshot_of }
import ./steady { Common }
import ./stillness

// What has to be kept of one report, besides its dump, to follow its blockers into the next.
pub type Trail {
  is_whole: Bool = false,                     // This is false too before the first report.
  pub readonly blockers: List<Blocker> = [],  // These have no likely owners.
  common: List<Common?> = [],                 // This has an entry for each blocker.
  owners: Map<Text, Size> = Map(),            // This has each waited-for lock whose owner is known.
}
  claim @common.size == @blockers.size

// A dump whose blockers are being followed, with what they are all judged by.
data NextDump {
  dump: read Dump,
  is_cut_short: Bool,
  owners: read Map<Text, Size>,  // This has each waited-for lock whose owner is known.
  movements: [Movement],
}

pub fn Trail.new() -> Trail {
  claim result.is_left_by([], Dump())

  Trail {}
}

// Returns the trail of the next dump, with the blockers that were found in it.
pub fn Trail.follow(
  self,
  seen: ProofOnly<List<Reported>>,
  previous: Dump,
  dump: Dump,
  is_cut_short: Bool,
  waits: [Wait],
  movements: [Movement],
  found: [Blocker],
) -> Trail {
  spec latest = snapshot_of(dump)
  proved require @is_left_by(seen, previous) and are_in(dump, found)
  proved require locks.are_waits(dump.threads, waits)
  proved require are_movements(previous, dump, movements)
  claim blockers.are_alike(found, result.blockers)
  claim every blocker in result.blockers {
    continuity.is_followed(seen, latest, is_cut_short, blocker)
  }

  claim result.is_left_by(
    seen + [Reported { dump: latest, is_cut_short, blockers: result.blockers }],
    dump,
  )

  positions = positions_by_identity(previous, @blockers)
  owners = locks.known_owners(waits)
  next = NextDump { dump, is_cut_short, owners, movements }
  prove next.comes_after(previous)

  var followed = List<Blocker>(), common = List<Common?>()
  for done, blocker in found {
    // Each blocker so far is the one that was found, with the right links and steady frames.
    invariant blockers.are_alike(found[..done], followed) and common.size == done
    invariant every each in followed { continuity.is_followed(seen, latest, is_cut_short, each) }
    invariant every at, each in followed {
      is_common(dump, each, common[at], stacks_of(seen, each.continues) + whole_stack(latest, each))
    }

    continues = @find_continued(proof_only(previous), positions, next, blocker)
    dumps = if continues is some(at) { one_more(@blockers[at].dumps) } else { 1 }
    trend = @trend_of(seen, proof_only(previous), next, blocker, continues)
    (frames, steady_frames) = @compare_stacks(seen, previous, dump, blocker, continues)
    common.push(frames)
    followed.push(Blocker { ..blocker, continues, dumps, trend, steady_frames })
  }

  Trail { is_whole: not is_cut_short, blockers: followed, common, owners }
}

// Returns the positions of this trail's blockers that have cleared in the next.
pub fn Trail.find_cleared(
  self,
  previous: Dump,
  next: Trail,
  dump: Dump,
  movements: [Movement],
) -> List<Size> {
  proved require are_in(previous, @blockers) and are_movements(previous, dump, movements)
  claim continuity.are_cleared(@reported(previous), next.reported(dump), result)

  if not next.is_whole or @blockers.is_empty() { return [] }

  continued = Set.of(next.blockers.filter_map(blocker => blocker.continues))
  still_waiting = Set.of(dump.threads.filter_map(thread => id_and_wait(thread)))
  unmoved = unmoved_threads(proof_only(previous), proof_only(dump), movements)
  var cleared = List<Size>()
  for at, blocker in @blockers {
    invariant chains.is_rising(cleared, at) and every done in 0..at {
      cleared.has(done) == continuity.has_cleared(@reported(previous), next.reported(dump), done)
    }

    if continued.has(at) { continue }
    if not blocker.threads.is_empty() and blocker.threads.all(was => unmoved.has(was)) { continue }
    if not waits_of(previous, blocker.held_up).any(wait => still_waiting.has(wait)) {
      cleared.push(at)
    }
  }

  cleared
}

// Returns their positions in the previous dump.
fn unmoved_threads(
  previous: ProofOnly<Dump>,
  dump: ProofOnly<Dump>,
  movements: [Movement],
) -> Set<Size> {
  proved require are_movements(previous, dump, movements)
  claim every was: Size {
    result.has(was) == stillness.is_unmoved_in(snapshot_of(previous), was, snapshot_of(dump))
  }

  Set.of(movements.filter_map(movement => if movement is :unmoved(was) { was } else { none }))
}

// A blocker can only continue one with the same identity.
type Identity =
  | thread(id: Text)
  | deadlock(waits: List<(Text, Text)>)  // These are sorted, since a cycle may begin anywhere.
  | unknown_owner(lock: Text?)
  | several_owners(lock: Text?)

fn identity_of(dump: Dump, blocker: Blocker) -> Identity {
  proved require is_in(dump, blocker)
  claim is_identity(dump, blocker, result)

  match blocker.cause {
    :thread | :cut_off_thread => :thread(dump.threads[blocker.threads[0]].id)
    :deadlock => :deadlock(waits_of(dump, blocker.threads).sorted())
    :unknown_owner => :unknown_owner(blocker.lock)
    :several_owners => :several_owners(blocker.lock)
  }
}

fn waits_of(dump: Dump, threads: [Size]) -> List<(Text, Text)> {
  proved require every at in threads { at < dump.threads.size }
  claim are_waits_of(dump, threads, result)
  claim if chains.has_no_repeats(threads) { result.all_distinct(wait => wait) }

  threads.filter_map(at => id_and_wait(dump.threads[at]))
}

fn id_and_wait(thread: Thread) -> (Text, Text)? { (thread.id, try thread.waits_for) }

fn positions_by_identity(dump: Dump, found: [Blocker]) -> Map<Identity, Size> {
  proved require are_in(dump, found)
  claim are_positions(dump, found, result)

  var positions = Map<Identity, Size>()
  for at, blocker in found {
    invariant are_positions(dump, found[..at], positions)

    positions[identity_of(dump, blocker)] = at
  }

  positions
}

fn Trail.find_continued(
  self,
  previous: ProofOnly<Dump>,
  positions: Map<Identity, Size>,
  next: NextDump,
  blocker: Blocker,
) -> Size? {
  proved require @describes(previous) and are_positions(previous, @blockers, positions)
  proved require is_in(next.dump, blocker) and next.comes_after(previous)
  claim continuity.is_link(@reported(previous), snapshot_of(next.dump), blocker, result)

  at = try positions.get(identity_of(next.dump, blocker))
  thread = blocker.lone_thread() else return at
  was = try @blockers[at].lone_thread()
  prove (next.movements[thread] is :unmoved(_))
    == stillness.is_unmoved_in(snapshot_of(previous), was, snapshot_of(next.dump))
  if next.movements[thread] is :unmoved(_) { return at }

  prove every lock in next.dump.threads[thread].holds {
    if next.owners.has(lock) and @owners.get(lock) == was {
      owns_wanted(snapshot_of(next.dump), thread, lock)
        and owns_wanted(snapshot_of(previous), was, lock)
    }
  }

  if @earlier_owners(next.dump.threads[thread], next.owners).has(was) { at } else { none }
}

// Returns who owned each of this thread's locks before, for those that both dumps wait for and know
// the owner of. They are positions in the previous dump, since an id may be of any length.
fn Trail.earlier_owners(self, thread: Thread, owners: Map<Text, Size>) -> List<Size> {
  claim every was: Size {
    result.has(was) == any lock in thread.holds { owners.has(lock) and @owners.get(lock) == was }
  }

  thread.holds.filter_map(lock => if owners.has(lock) { @owners.get(lock) } else { none })
}

fn Trail.trend_of(
  self,
  seen: ProofOnly<List<Reported>>,
  previous: ProofOnly<Dump>,
  next: NextDump,
  blocker: Blocker,
  continues: Size?,
) -> Trend {
  proved require @is_left_by(seen, previous) and next.comes_after(previous)
  proved require is_in(next.dump, blocker)
  claim result == continuity.trend_of(seen, snapshot_of(next.dump), next.is_cut_short, Blocker {
    ..blocker,
    continues,
  })

  if continues is none {
    if @is_handed_over(previous, next, blocker) { return :handed_over }
    return if @is_whole and not next.is_cut_short { :new } else { :unsure }
  }

  // A blamed thread holds a lock that's waited for, so it's stuck whenever it's unmoved.
  blamed = blocker.threads
  if not blamed.is_empty() and blamed.all(at => next.movements[at] is :unmoved(_)) {
    return :frozen
  }

  if blamed.any(at => next.movements[at] is :moved(_)) { :busy } else { :lasting }
}

fn Trail.is_handed_over(self, previous: ProofOnly<Dump>, next: NextDump, blocker: Blocker) -> Bool {
  proved require @describes(previous) and is_in(next.dump, blocker) and next.comes_after(previous)
  claim result == continuity.is_handed_over(snapshot_of(previous), snapshot_of(next.dump), blocker)

  thread = blocker.lone_thread() else return false
  prove every was in @earlier_owners(next.dump.threads[thread], next.owners) {
    was < previous.threads.size
      and (was == next.movements[thread].earlier())
        == (previous.threads[was].id == next.dump.threads[thread].id)
  }

  prove every lock in next.dump.threads[thread].holds {
    if next.owners.has(lock) and @owners.get(lock) is some(was) {
      owns_wanted(snapshot_of(next.dump), thread, lock)
        and owns_wanted(snapshot_of(previous), was, lock)
    }
  }

  @earlier_owners(next.dump.threads[thread], next.owners)
    .any(was => was != next.movements[thread].earlier())
}

// Returns the frames that the blocker's stacks now have in common, and the count to report.
fn Trail.compare_stacks(
  self,
  seen: ProofOnly<List<Reported>>,
  previous: Dump,
  dump: Dump,
  blocker: Blocker,
  continues: Size?,
) -> (Common?, Size?) {
  spec before = stacks_of(seen, continues)
  spec now = whole_stack(snapshot_of(dump), blocker)
  proved require @is_left_by(seen, previous) and is_in(dump, blocker)
  proved require continuity.is_link(@reported(previous), snapshot_of(dump), blocker, continues)
  claim is_common(dump, blocker, result.0, before + now)
  claim continuity.is_steady_count(before, now, result.1)

  thread = blocker.lone_thread() else return (none, none)
  stack = dump.stack_of(thread)
  if continues is some(at)
      and @common[at] is some(earlier)
      and @blockers[at].lone_thread() is some(was) {
    common = earlier.after(proof_only(before), previous.stack_of(was), stack)
    return (common, if common is :outermost(count) { count } else { none })
  }

  (steady.first(stack), none)
}
