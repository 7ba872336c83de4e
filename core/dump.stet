// The threads of one dump. Identical stacks are folded as they arrive, so each is stored once.

import json { Json }
import ./layout { Heading, State }

// The frames run from the innermost call outward. A stack is cut off if the dump stopped in the
// middle of its thread, so that frames and locks may be missing.
pub data Stack { frames: List<Text> = [], is_cut_off: Bool = false }

// All that the lines of one thread say.
pub data Entry {
  heading: Heading,
  is_main: Bool = false,
  holds: List<Text> = [],
  waits_for: Text? = none,
  stack: Stack = Stack {},
}

pub data Thread {
  id: Text,
  state: State,
  name: Text,
  is_main: Bool,
  holds: List<Text>,
  waits_for: Text?,
  group: Size,  // This is a position in the dump's groups.
}

// Here and in a report, a thread is given by its position in the dump's threads.
pub data Group { stack: Stack, threads: List<Size> }

pub Thread is Json
pub Group is Json

pub type Dump {
  pub readonly threads: List<Thread> = [],
  pub readonly groups: List<Group> = [],
  group_by_stack: Map<Stack, Size> = Map(),
}
  claim is_grouping(@groups, @threads)
  claim @threads.all_distinct(thread => thread.id)
  claim every stack, at in @group_by_stack { at < @groups.size and @groups[at].stack == stack }
  claim every at, group in @groups { @group_by_stack.get(group.stack) == at }

// The sizes add up, no group is empty, each thread is listed in its own group and no other, and no
// two groups have the same stack.
pub spec fn is_grouping(groups: [Group], threads: [Thread]) -> Bool {
  groups.sum(group => group.threads.size) == threads.size
    and (every group in groups { group.threads.size > 0 })
    and (every at, thread in threads {
      thread.group < groups.size and groups[thread.group].threads.has(at)
    })
    and (every at, group in groups {
      every member in group.threads { member < threads.size and threads[member].group == at }
    })
    and (every a in 0..groups.size {
      every b in 0..a { groups[a].stack != groups[b].stack }
    })
}

pub fn Dump.new() -> Dump { Dump {} }

pub fn Dump.stack_of(self, thread: Size) -> read Stack {
  require thread < @threads.size

  @groups[@threads[thread].group].stack
}

pub fn Dump.add(edit self, take entry: Entry) {
  spec added = (old @threads).size
  proved require every thread in @threads { thread.id != entry.heading.id }

  // The new thread is in the group for its stack, and the earlier ones stay where they were.
  claim @threads.size == added + 1 and @threads[..added] == old @threads
  claim @stack_of(added) == (old entry).stack
  claim every at in 0..added { @stack_of(at) == (old self).stack_of(at) }
  claim @threads[added].holds == (old entry).holds
  claim @threads[added].waits_for == (old entry).waits_for
  claim @threads[added].is_main == (old entry).is_main
  claim @threads[added].id == (old entry).heading.id
  claim @threads[added].state == (old entry).heading.state
  claim @threads[added].name == (old entry).heading.name

  Entry { heading, is_main, holds, waits_for, stack } = take entry
  group = @group_by_stack.get_or_insert(stack, @groups.size)
  if group == @groups.size { @groups.push(Group { stack, threads: [] }) }
  @groups[group].threads.push(@threads.size)

  Heading { id, state, name } = take heading
  @threads.push(Thread { id, state, name, is_main, holds, waits_for, group })
}

// Returns the dump as it would be if it had been cut short just before this thread.
pub fn Dump.cut_before(self, stop: Size) -> Dump {
  require stop <= @threads.size
  claim result.threads.size == stop
  claim every at, thread in result.threads {
    thread == Thread { ..@threads[at], group: thread.group }
      and result.stack_of(at) == Stack { ..@stack_of(at), is_cut_off: at == stop - 1 }
  }

  var cut = Dump()
  for at, thread in @threads[..stop] {
    invariant cut.threads.size == at

    cut.add(Entry {
      heading: Heading { id: thread.id, state: thread.state, name: thread.name },
      is_main: thread.is_main,
      holds: thread.holds,
      waits_for: thread.waits_for,
      stack: Stack { frames: @stack_of(at).frames, is_cut_off: at == stop - 1 },
    })
  }

  cut
}
