// Finds the outermost frames that a thread never leaves, from one of its stacks to the next.

import ./dump { Stack }

// The frames that all of a thread's whole stacks have had in common.
pub type Common =
  // They are the outermost of its latest stack, which stays folded in its dump.
  | outermost(count: Size)
  // Its latest stack is cut off. That may go on for many dumps, which mustn't each copy these.
  | kept(Frozen<List<Text>>)

pub fn first(stack: Stack) -> Common? {
  if stack.is_cut_off { none } else { :outermost(stack.frames.size) }
}

// `was` is the latest stack so far, and `now` is the next.
pub fn Common.after(self, was: Stack, now: Stack) -> Common {
  if not now.is_cut_off {
    return :outermost(@frames(was).common_suffix(now.frames).size)
  }

  match self {
    :outermost(_) => :kept(Frozen.of(copy @frames(was)))
    :kept(_) => self
  }
}

pub fn Common.frames(self, latest: Stack) -> [Text] {
  match self {
    :outermost(count) => latest.frames.last_items(count)
    :kept(frames) => frames.value
  }
}
