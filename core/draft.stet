// A dump whose lines are still arriving.

import ./dump { Dump, Entry }
import ./layout { Heading, Problem }

pub type Draft {
  pub readonly label: Text,
  dump: Dump = Dump(),
  entry: Entry? = none,  // This is the latest thread, which may have more lines to come.
  ids: Set<Text> = Set(),
  has_main: Bool = false,
}

pub fn Draft.new(take label: Text) -> Draft { Draft { label } }

pub fn Draft.start_thread(edit self, take heading: Heading) fails Problem {
  // Two dumps may have run together, and their waits could make up a cycle that never existed.
  if @ids.has(heading.id) { fail :repeated_id }

  @ids.add(heading.id)
  @end_thread(is_cut_off: false)
  @entry = Entry { heading }
}

pub fn Draft.mark_main(edit self) fails Problem {
  edit entry = @entry else fail :outside_thread
  if @has_main { fail :second_main }
  entry.is_main = true
  @has_main = true
}

pub fn Draft.add_frame(edit self, take frame: Text) fails Problem {
  edit entry = @entry else fail :outside_thread
  entry.stack.frames.push(frame)
}

pub fn Draft.add_hold(edit self, take lock: Text) fails Problem {
  edit entry = @entry else fail :outside_thread
  entry.holds.push(lock)
}

pub fn Draft.set_wait(edit self, take lock: Text) fails Problem {
  edit entry = @entry else fail :outside_thread
  if entry.waits_for is not none { fail :second_wait }
  entry.waits_for = lock
}

pub fn Draft.finish(take self, is_cut_short: Bool) -> Dump {
  @end_thread(is_cut_off: is_cut_short)
  @dump
}

fn Draft.end_thread(edit self, is_cut_off: Bool) {
  var entry = @entry.take() else return
  entry.stack.is_cut_off = is_cut_off

  // A lock that was entered twice is held once, and the order of locks means nothing.
  entry.holds.sort()
  entry.holds.dedup()
  @dump.add(entry)
}
