// Follows each blocker from one report to the next.

import ./blockers { Blocker, Trend }
import ./dump { Dump, Thread }
import ./history { one_more }
import ./locks { Wait }
import ./steady { Common }

// How a thread compares with the one that had its id in the previous dump. It has only changed if
// both dumps show it whole.
pub data Movement { earlier: Size?, is_stuck: Bool, has_changed: Bool }

// What has to be kept of one report, besides its dump, to follow its blockers into the next.
pub type Trail {
  is_whole: Bool = false,  // This is false too before the first report.
  pub readonly blockers: List<Blocker> = [],
  common: List<Common?> = [],       // This has an entry for each blocker.
  owners: Map<Text, Size> = Map(),  // This has each waited-for lock whose owner is known.
}
  claim @common.size == @blockers.size

// The blocker's threads are in the dump.
spec fn is_in(dump: Dump, blocker: Blocker) -> Bool {
  (every at in blocker.threads { at < dump.threads.size })
    and (every at in blocker.held_up { at < dump.threads.size })
    and if blocker.cause is :thread | :cut_off_thread { blocker.threads.size == 1 } else { true }
}

pub spec fn are_in(dump: Dump, found: [Blocker]) -> Bool {
  every blocker in found { is_in(dump, blocker) }
}

pub proof fn blockers_are_in(dump: Dump, found: [Blocker]) {
  require blockers.are_blockers(dump.threads, dump.groups, found)
  claim are_in(dump, found)

  prove every blocker in found { is_in(dump, blocker) } by {
    unfold blockers.is_blocker(dump.threads, dump.groups, blocker)
  }
}

pub fn Trail.new() -> Trail {
  claim result.blockers.size == 0

  Trail {}
}

// Returns the trail of the next dump, with the blockers that were found in it. There is a movement
// for each of its threads.
pub fn Trail.follow(
  self,
  previous: Dump,
  dump: Dump,
  is_cut_short: Bool,
  waits: [Wait],
  movements: [Movement],
  found: [Blocker],
) -> Trail {
  proved require are_in(previous, @blockers) and are_in(dump, found)
  proved require movements.size == dump.threads.size
  claim blockers.are_alike(found, result.blockers) and are_in(dump, result.blockers)

  positions = positions_by_identity(previous, @blockers)
  owners = locks.known_owners(waits)

  var followed = List<Blocker>(), common = List<Common?>()
  for done, blocker in found {
    invariant blockers.are_alike(found[..done], followed) and common.size == done

    continues = @find_continued(positions, dump, owners, blocker)
    dumps = if continues is some(at) { one_more(@blockers[at].dumps) } else { 1 }
    trend: Trend = if continues is not none {
      trend_of_continued(movements, blocker)
    } else if @is_handed_over(dump, owners, movements, blocker) {
      :handed_over
    } else if @is_whole and not is_cut_short {
      :new
    } else {
      :unsure
    }

    (frames, steady_frames) = @compare_stacks(previous, dump, blocker, continues)
    common.push(frames)
    followed.push(Blocker { ..blocker, continues, dumps, trend, steady_frames })
  }

  Trail { is_whole: not is_cut_short, blockers: followed, common, owners }
}

// Returns the positions of this trail's blockers that have cleared in the next.
pub fn Trail.find_cleared(self, previous: Dump, next: Trail, dump: Dump) -> List<Size> {
  proved require are_in(previous, @blockers)

  if not next.is_whole or @blockers.is_empty() { return [] }

  continued = Set.of(next.blockers.filter_map(blocker => blocker.continues))
  still_waiting = Set.of(dump.threads.filter_map(thread => id_and_wait(thread)))
  var cleared = List<Size>()
  for at, blocker in @blockers {
    if continued.has(at) { continue }
    if not waits_of(previous, blocker.held_up).any(wait => still_waiting.has(wait)) {
      cleared.push(at)
    }
  }

  cleared
}

// A blocker can only continue one with the same identity.
type Identity =
  | thread(id: Text)
  | deadlock(waits: List<(Text, Text)>)  // These are sorted, since a cycle may begin anywhere.
  | unknown_owner(lock: Text?)
  | several_owners(lock: Text?)

fn identity_of(dump: Dump, blocker: Blocker) -> Identity {
  proved require is_in(dump, blocker)

  match blocker.cause {
    :thread | :cut_off_thread => :thread(dump.threads[blocker.threads[0]].id)
    :deadlock => :deadlock(waits_of(dump, blocker.threads).sorted())
    :unknown_owner => :unknown_owner(blocker.lock)
    :several_owners => :several_owners(blocker.lock)
  }
}

fn waits_of(dump: Dump, threads: [Size]) -> List<(Text, Text)> {
  proved require every at in threads { at < dump.threads.size }

  threads.filter_map(at => id_and_wait(dump.threads[at]))
}

fn id_and_wait(thread: Thread) -> (Text, Text)? { (thread.id, try thread.waits_for) }

fn positions_by_identity(dump: Dump, found: [Blocker]) -> Map<Identity, Size> {
  proved require are_in(dump, found)
  claim every _, at in result { at < found.size }

  var positions = Map<Identity, Size>()
  for at, blocker in found { positions[identity_of(dump, blocker)] = at }
  positions
}

fn Trail.find_continued(
  self,
  positions: Map<Identity, Size>,
  dump: Dump,
  owners: Map<Text, Size>,
  blocker: Blocker,
) -> Size? {
  proved require is_in(dump, blocker) and every _, at in positions { at < @blockers.size }
  claim if result is some(at) { at < @blockers.size }

  at = try positions.get(identity_of(dump, blocker))
  thread = blocker.lone_thread() else return at
  was = try @blockers[at].lone_thread()
  if @earlier_owners(dump.threads[thread], owners).has(was) { at } else { none }
}

// Returns who owned each of this thread's locks before, for those that both dumps wait for and know
// the owner of. They are positions in the previous dump, since an id may be of any length.
fn Trail.earlier_owners(self, thread: Thread, owners: Map<Text, Size>) -> List<Size> {
  thread.holds.filter_map(lock => if owners.has(lock) { @owners.get(lock) } else { none })
}

fn trend_of_continued(movements: [Movement], blocker: Blocker) -> Trend {
  proved require every at in blocker.threads { at < movements.size }

  if not blocker.threads.is_empty() and blocker.threads.all(at => movements[at].is_stuck) {
    return :frozen
  }

  if blocker.threads.any(at => movements[at].has_changed) { :busy } else { :lasting }
}

fn Trail.is_handed_over(
  self,
  dump: Dump,
  owners: Map<Text, Size>,
  movements: [Movement],
  blocker: Blocker,
) -> Bool {
  proved require is_in(dump, blocker) and movements.size == dump.threads.size

  thread = blocker.lone_thread() else return false
  @earlier_owners(dump.threads[thread], owners).any(was => was != movements[thread].earlier)
}

// Returns the frames that the blocker's stacks now have in common, and the count to report.
fn Trail.compare_stacks(
  self,
  previous: Dump,
  dump: Dump,
  blocker: Blocker,
  continues: Size?,
) -> (Common?, Size?) {
  proved require are_in(previous, @blockers) and is_in(dump, blocker)
  proved require if continues is some(at) { at < @blockers.size }

  thread = blocker.lone_thread() else return (none, none)
  stack = dump.stack_of(thread)
  if continues is some(at)
      and @common[at] is some(earlier)
      and @blockers[at].lone_thread() is some(was) {
    common = earlier.after(previous.stack_of(was), stack)
    return (common, if common is :outermost(count) { count } else { none })
  }

  (steady.first(stack), none)
}
