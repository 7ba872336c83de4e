// Follows each blocker from one report to the next.

part trends_lemmas

import ./blockers { Blocker, LikelyOwner, Trend }
import ./chains
import ./continuity { has_wait, have_same_waits, one_thread, owns_wanted, stacks_of, whole_stack }
import ./counts { one_more }
import ./dump { Dump, Stack, Thread }
import ./locks { Wait }
import ./movement { Movement, are_movements }
import ./reported { Reported, last_of, snapshot_of }
import ./steady { Common }
import ./stillness
import ./suspects { Suspects }

// What has to be kept of one report, besides its dump, to follow its blockers into the next.
pub type Trail {
  is_whole: Bool = false,  // This is false too before the first report.
  pub readonly blockers: List<Blocker> = [],
  common: List<Common?> = [],       // This has an entry for each blocker.
  owners: Map<Text, Size> = Map(),  // This has each waited-for lock whose owner is known.
  suspects: Suspects = Suspects(),  // These are the blockers' likely owners.
}
  claim @common.size == @blockers.size

pub fn Trail.new() -> Trail {
  claim result.is_left_by([], Dump())

  Trail {}
}

// Returns the trail of the next dump, with the blockers that were found in it.
pub fn Trail.follow(
  self,
  seen: ProofOnly<List<Reported>>,
  previous: Dump,
  dump: Dump,
  is_cut_short: Bool,
  waits: [Wait],
  movements: [Movement],
  found: [Blocker],
) -> Trail {
  spec latest = snapshot_of(dump)
  proved require @is_left_by(seen, previous) and are_in(dump, found)
  proved require locks.are_waits(dump.threads, waits)
  proved require are_movements(previous, dump, movements)
  claim blockers.are_alike(found, result.blockers)
  claim every blocker in result.blockers {
    continuity.is_followed(seen, latest, is_cut_short, blocker)
  }

  claim result.is_left_by(
    seen + [Reported { dump: latest, is_cut_short, blockers: result.blockers }],
    dump,
  )

  positions = positions_by_identity(previous, @blockers)
  owners = locks.known_owners(waits)
  prove are_owners(dump, owners)

  // These are of every lock, since nobody need have been waiting for it then.
  (earlier_holders, suspects) = if is_cut_short
      and found.any(blocker => blocker.cause == :unknown_owner) {
    (locks.find_holders(previous.threads), @suspects.after(seen, previous, dump))
  } else {
    (Map<Text, List<Size>>(), Suspects())
  }

  var followed = List<Blocker>(), common = List<Common?>()
  for done, blocker in found {
    invariant blockers.are_alike(found[..done], followed) and common.size == done
    invariant suspects.cover(followed)
    invariant every each in followed { continuity.is_followed(seen, latest, is_cut_short, each) }
    invariant every at, each in followed {
      is_common(dump, each, common[at], stacks_of(seen, each.continues) + whole_stack(latest, each))
    }

    continues = @find_continued(proof_only(previous), positions, dump, owners, movements, blocker)
    dumps = if continues is some(at) { one_more(@blockers[at].dumps) } else { 1 }
    trend: Trend = if continues is not none {
      trend_of_continued(movements, blocker)
    } else if @is_handed_over(proof_only(previous), dump, owners, movements, blocker) {
      :handed_over
    } else if @is_whole and not is_cut_short {
      :new
    } else {
      :unsure
    }

    prove trend == continuity.trend_of(seen, latest, is_cut_short, Blocker { ..blocker, continues })
    (frames, steady_frames) = @compare_stacks(seen, previous, dump, blocker, continues)
    common.push(frames)
    likely_owner = if is_cut_short and blocker.cause == :unknown_owner {
      @find_likely_owner(
        seen,
        previous,
        proof_only(dump),
        earlier_holders,
        suspects,
        blocker,
        continues,
      )
    } else {
      none
    }

    followed.push(Blocker { ..blocker, continues, dumps, trend, steady_frames, likely_owner })
  }

  Trail {
    is_whole: not is_cut_short,
    blockers: followed,
    common,
    owners,
    suspects: suspects.named_by(followed),
  }
}

// Returns the positions of this trail's blockers that have cleared in the next.
pub fn Trail.find_cleared(
  self,
  previous: Dump,
  next: Trail,
  dump: Dump,
  movements: [Movement],
) -> List<Size> {
  proved require are_in(previous, @blockers) and are_movements(previous, dump, movements)
  claim continuity.are_cleared(@reported(previous), next.reported(dump), result)

  if not next.is_whole or @blockers.is_empty() { return [] }

  continued = Set.of(next.blockers.filter_map(blocker => blocker.continues))
  still_waiting = Set.of(dump.threads.filter_map(thread => id_and_wait(thread)))
  unmoved = unmoved_threads(proof_only(previous), proof_only(dump), movements)
  var cleared = List<Size>()
  for at, blocker in @blockers {
    invariant chains.is_rising(cleared, at) and every done in 0..at {
      cleared.has(done) == continuity.has_cleared(@reported(previous), next.reported(dump), done)
    }

    if continued.has(at) { continue }
    if not blocker.threads.is_empty() and blocker.threads.all(was => unmoved.has(was)) { continue }
    if not waits_of(previous, blocker.held_up).any(wait => still_waiting.has(wait)) {
      cleared.push(at)
    }
  }

  cleared
}

// Returns their positions in the previous dump.
fn unmoved_threads(
  previous: ProofOnly<Dump>,
  dump: ProofOnly<Dump>,
  movements: [Movement],
) -> Set<Size> {
  proved require are_movements(previous, dump, movements)
  claim every was: Size {
    result.has(was) == stillness.is_unmoved_in(snapshot_of(previous), was, snapshot_of(dump))
  }

  Set.of(movements.filter_map(movement => if movement is :unmoved(was) { was } else { none }))
}

// A blocker can only continue one with the same identity.
type Identity =
  | thread(id: Text)
  | deadlock(waits: List<(Text, Text)>)  // These are sorted, since a cycle may begin anywhere.
  | unknown_owner(lock: Text?)
  | several_owners(lock: Text?)

fn identity_of(dump: Dump, blocker: Blocker) -> Identity {
  proved require is_in(dump, blocker)
  claim is_identity(dump, blocker, result)

  match blocker.cause {
    :thread | :cut_off_thread => :thread(dump.threads[blocker.threads[0]].id)
    :deadlock => :deadlock(waits_of(dump, blocker.threads).sorted())
    :unknown_owner => :unknown_owner(blocker.lock)
    :several_owners => :several_owners(blocker.lock)
  }
}

fn waits_of(dump: Dump, threads: [Size]) -> List<(Text, Text)> {
  proved require every at in threads { at < dump.threads.size }
  claim are_waits_of(dump, threads, result)
  claim if chains.has_no_repeats(threads) { result.all_distinct(wait => wait) }

  threads.filter_map(at => id_and_wait(dump.threads[at]))
}

fn id_and_wait(thread: Thread) -> (Text, Text)? { (thread.id, try thread.waits_for) }

fn positions_by_identity(dump: Dump, found: [Blocker]) -> Map<Identity, Size> {
  proved require are_in(dump, found)
  claim are_positions(dump, found, result)

  var positions = Map<Identity, Size>()
  for at, blocker in found {
    invariant are_positions(dump, found[..at], positions)

    positions[identity_of(dump, blocker)] = at
  }

  positions
}

fn Trail.find_continued(
  self,
  previous: ProofOnly<Dump>,
  positions: Map<Identity, Size>,
  dump: Dump,
  owners: Map<Text, Size>,
  movements: [Movement],
  blocker: Blocker,
) -> Size? {
  proved require @describes(previous) and are_positions(previous, @blockers, positions)
  proved require is_in(dump, blocker) and are_owners(dump, owners)
  proved require are_movements(previous, dump, movements)
  claim continuity.is_link(@reported(previous), snapshot_of(dump), blocker, result)

  at = try positions.get(identity_of(dump, blocker))
  thread = blocker.lone_thread() else return at
  was = try @blockers[at].lone_thread()
  prove (movements[thread] is :unmoved(_))
    == stillness.is_unmoved_in(snapshot_of(previous), was, snapshot_of(dump))
  if movements[thread] is :unmoved(_) { return at }

  prove every lock in dump.threads[thread].holds {
    if owners.has(lock) and @owners.get(lock) == was {
      owns_wanted(snapshot_of(dump), thread, lock) and owns_wanted(snapshot_of(previous), was, lock)
    }
  }

  if @earlier_owners(dump.threads[thread], owners).has(was) { at } else { none }
}

// Returns who owned each of this thread's locks before, for those that both dumps wait for and know
// the owner of. They are positions in the previous dump, since an id may be of any length.
fn Trail.earlier_owners(self, thread: Thread, owners: Map<Text, Size>) -> List<Size> {
  claim every was: Size {
    result.has(was) == any lock in thread.holds { owners.has(lock) and @owners.get(lock) == was }
  }

  thread.holds.filter_map(lock => if owners.has(lock) { @owners.get(lock) } else { none })
}

// A blamed thread holds a lock that's waited for, so it's stuck whenever it's unmoved.
fn trend_of_continued(movements: [Movement], blocker: Blocker) -> Trend {
  proved require every at in blocker.threads { at < movements.size }

  if not blocker.threads.is_empty() and blocker.threads.all(at => movements[at] is :unmoved(_)) {
    return :frozen
  }

  if blocker.threads.any(at => movements[at] is :moved(_)) { :busy } else { :lasting }
}

fn Trail.is_handed_over(
  self,
  previous: ProofOnly<Dump>,
  dump: Dump,
  owners: Map<Text, Size>,
  movements: [Movement],
  blocker: Blocker,
) -> Bool {
  proved require @describes(previous) and is_in(dump, blocker) and are_owners(dump, owners)
  proved require are_movements(previous, dump, movements)
  claim result == continuity.is_handed_over(snapshot_of(previous), snapshot_of(dump), blocker)

  thread = blocker.lone_thread() else return false
  prove every was in @earlier_owners(dump.threads[thread], owners) {
    was < previous.threads.size
      and (was == movements[thread].earlier())
        == (previous.threads[was].id == dump.threads[thread].id)
  }

  prove every lock in dump.threads[thread].holds {
    if owners.has(lock) and @owners.get(lock) is some(was) {
      owns_wanted(snapshot_of(dump), thread, lock) and owns_wanted(snapshot_of(previous), was, lock)
    }
  }

  @earlier_owners(dump.threads[thread], owners).any(was => was != movements[thread].earlier())
}

// Returns the frames that the blocker's stacks now have in common, and the count to report.
fn Trail.compare_stacks(
  self,
  seen: ProofOnly<List<Reported>>,
  previous: Dump,
  dump: Dump,
  blocker: Blocker,
  continues: Size?,
) -> (Common?, Size?) {
  spec before = stacks_of(seen, continues)
  spec now = whole_stack(snapshot_of(dump), blocker)
  proved require @is_left_by(seen, previous) and is_in(dump, blocker)
  proved require continuity.is_link(@reported(previous), snapshot_of(dump), blocker, continues)
  claim is_common(dump, blocker, result.0, before + now)
  claim continuity.is_steady_count(before, now, result.1)

  thread = blocker.lone_thread() else return (none, none)
  stack = dump.stack_of(thread)
  if continues is some(at)
      and @common[at] is some(earlier)
      and @blockers[at].lone_thread() is some(was) {
    common = earlier.after(proof_only(before), previous.stack_of(was), stack)
    return (common, if common is :outermost(count) { count } else { none })
  }

  (steady.first(stack), none)
}

fn Trail.find_likely_owner(
  self,
  seen: ProofOnly<List<Reported>>,
  previous: Dump,
  dump: ProofOnly<Dump>,
  earlier_holders: Map<Text, List<Size>>,
  suspects: Suspects,
  blocker: Blocker,
  continues: Size?,
) -> LikelyOwner? {
  proved require @is_left_by(seen, previous)
    and locks.are_holders(previous.threads, earlier_holders)
  proved require suspects.follow_from(@suspects, seen, dump)
  proved require if continues is some(at) {
    at < @blockers.size and @blockers[at].lock == blocker.lock
  }

  claim if result is some(owner) { suspects.has(owner.dumps_ago, owner.thread) }
  claim continuity.was_seen(seen, blocker.lock, result)
  claim continuity.is_likely_owner(seen, snapshot_of(dump), blocker.lock, continues, result)

  lock = try blocker.lock
  proof locks.only_holder_is_listed_alone(previous.threads, earlier_holders, lock)
  if earlier_holders.get(lock) is some([thread]) {
    if not suspects.has(1, thread) { return none }
    holder = previous.threads[thread]
    return LikelyOwner { dumps_ago: 1, thread, id: shorten(holder.id), name: shorten(holder.name) }
  }

  was = try @blockers[try continues].likely_owner
  dumps_ago = one_more(was.dumps_ago)
  if suspects.has(dumps_ago, was.thread) { LikelyOwner { ..was, dumps_ago } } else { none }
}

// A likely owner is repeated for each of its locks and in each cut dump that follows, so a very
// long id or name would make the reports far larger than the upload.
fn shorten(text: Str) -> Text {
  claim continuity.is_shortened(result, text)

  start = text.first_chars(200)
  if start.size < text.size { start + "…" } else { text }
}
