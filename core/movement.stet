// Tells whether each thread has moved since the previous dump.

import ./dump { Dump, Thread }
import ./reported { Snapshot, snapshot_of }
import ./stillness { has_moved, is_unmoved }

// How a thread compares with the one that had its id in the previous dump, at the position `was`.
pub type Movement =
  | appeared            // No thread had its id.
  | unclear(was: Size)  // It's cut off in one of the two dumps, or in both.
  | moved(was: Size)
  | unmoved(was: Size)

// Returns the thread's position in the previous dump.
pub fn Movement.earlier(self) -> Size? {
  match self {
    :appeared => none
    :unclear(was) | :moved(was) | :unmoved(was) => was
  }
}

// Each thread of the dump has its true movement.
pub spec fn are_movements(previous: Dump, dump: Dump, movements: [Movement]) -> Bool {
  movements.size == dump.threads.size and every at, movement in movements {
    is_movement(snapshot_of(previous), snapshot_of(dump), dump.threads[at], movement)
  }
}

spec fn is_movement(previous: Snapshot, latest: Snapshot, now: Thread, movement: Movement) -> Bool {
  movement.earlier() == previous.threads.find_where(each => each.id == now.id)
    and (movement is :moved(_)) == has_moved(previous, latest, now)
    and (movement is :unmoved(_))
      == (movement.earlier() is some(was)
        and is_unmoved(previous, previous.threads[was], latest, now))
}

pub fn find(previous: Dump, dump: Dump) -> List<Movement> {
  claim are_movements(previous, dump, result)

  earlier_by_id = positions_by_id(previous)
  var movements = List<Movement>()
  for at, thread in dump.threads {
    invariant movements.size == at and every done, movement in movements {
      is_movement(snapshot_of(previous), snapshot_of(dump), dump.threads[done], movement)
    }

    earlier = earlier_by_id.get(thread.id)
    prove earlier == previous.threads.find_where(each => each.id == thread.id)
    movements.push(if earlier is some(was) { compare(previous, was, dump, at) } else { :appeared })
  }

  movements
}

fn positions_by_id(dump: Dump) -> Map<Str, Size> {
  claim every id, at in result { at < dump.threads.size and dump.threads[at].id == id }
  claim every at, thread in dump.threads { result.get(thread.id) == at }

  var positions = Map<Str, Size>()
  for at, thread in dump.threads { positions[thread.id] = at }
  positions
}

// The name is compared too, since a system may give a dead thread's id to a new one.
fn compare(previous: Dump, was: Size, dump: Dump, at: Size) -> Movement {
  proved require was < previous.threads.size and at < dump.threads.size

  if previous.stack_of(was).is_cut_off or dump.stack_of(at).is_cut_off { return :unclear(was) }

  before = previous.threads[was]
  now = dump.threads[at]
  if before.name == now.name
      and before.state == now.state
      and before.holds == now.holds
      and before.waits_for == now.waits_for
      and previous.stack_of(was) == dump.stack_of(at) {
    :unmoved(was)
  } else {
    :moved(was)
  }
}
