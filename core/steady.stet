// Finds the outermost frames that a thread never leaves, from one of its stacks to the next.

import ./continuity { have_in_common, share }
import ./dump { Stack }

// The frames that all of a thread's whole stacks have had in common.
pub type Common =
  // They are the outermost of its latest stack, which stays folded in its dump.
  | outermost(count: Size)
  // Its latest stack is cut off. That may go on for many dumps, which mustn't each copy these.
  | kept(Frozen<List<Text>>)

spec fn Common.meaning(self, latest: Stack) -> [Text] {
  match self {
    :outermost(count) => latest.frames[max(latest.frames.size - count, 0)..]
    :kept(frames) => frames.value
  }
}

spec fn are_common(stacks: [Stack], frames: [Text]) -> Bool {
  stacks.size > 0
    and have_in_common(stacks, frames.size)
    and share(stacks[0].frames, frames, frames.size)
}

// It has just what these whole stacks have in common, and is none if there are none.
pub spec fn stands_for(common: Common?, latest: Stack, stacks: [Stack]) -> Bool {
  opaque
  if common is some(found) { are_common(stacks, found.meaning(latest)) } else { stacks.size == 0 }
}

pub fn first(stack: Stack) -> Common? {
  claim stands_for(result, stack, if stack.is_cut_off { [] } else { [stack] })

  if stack.is_cut_off { none } else { :outermost(stack.frames.size) }
}

// `was` is the latest stack so far, and `now` is the next.
pub fn Common.after(self, stacks: ProofOnly<List<Stack>>, was: Stack, now: Stack) -> Common {
  proved require stands_for(self, was, stacks)
  claim stands_for(result, now, if now.is_cut_off { stacks } else { stacks + [now] })
  claim if result is :outermost(count) {
    not now.is_cut_off and have_in_common(stacks + [now], count)
  } else {
    now.is_cut_off
  }

  if not now.is_cut_off {
    return :outermost(@frames(was).common_suffix(now.frames).size)
  }

  match self {
    :outermost(_) => :kept(Frozen.of(copy @frames(was)))
    :kept(_) => self
  }
}

fn Common.frames(self, latest: Stack) -> [Text] {
  claim result == @meaning(latest)

  match self {
    :outermost(count) => latest.frames.last_items(count)
    :kept(frames) => frames.value
  }
}
