// A dump whose lines are still arriving.

import ./dump { Dump, Entry, Thread }
import ./layout { Heading, Problem }
import ./meaning { Meaning }
import ./written { Written, after, are_read_as, clash, is_read_as, refusal, trusted }

// Why a line can't come next. It may clash with a line of an earlier thread, or of the latest.
pub data Refusal { problem: Problem, clashing_thread: Size? = none }

pub type Draft {
  pub readonly label: Text,
  dump: Dump = Dump(),
  entry: Entry? = none,  // This is the latest thread, which may have more lines to come.
  ids: Set<Text> = Set(),
  has_main: Bool = false,
  pub readonly written: ProofOnly<List<Written>> = proof_only([]),
}
  claim if @entry is some(entry) {
    @written.size > 0 and is_entry_of(@written[@written.size - 1], entry)
  } else {
    @written.size == 0
  }

  claim are_read_as(@written[..max(@written.size - 1, 0)], false, @dump.threads, @dump.groups)
  claim every id: Text { @ids.has(id) == @written.any(thread => thread.id == id) }
  claim @has_main == @written.any(thread => thread.is_main)
  claim @written.all_distinct(thread => thread.id)

spec fn is_entry_of(thread: Written, entry: Entry) -> Bool {
  entry.heading.id == thread.id
    and entry.heading.state == thread.state
    and entry.heading.name == thread.name
    and entry.is_main == thread.is_main
    and entry.holds == thread.holds
    and entry.waits_for == thread.waits_for
    and entry.stack.frames == thread.frames
}

// The draft took the line in, or else refused it for the right reason and didn't change.
spec fn has_read(was: Draft, line: Meaning, now: Draft, refused: Refusal?) -> Bool {
  refused?.problem == refusal(was.written, line)
    and refused?.clashing_thread == clash(was.written, line)
    and now.label == was.label
    and now.written == if refused is none { after(was.written, line) } else { was.written }
}

pub fn Draft.new(take label: Text) -> Draft {
  claim result.label == old label and result.written.size == 0

  Draft { label }
}

pub fn Draft.start_thread(edit self, take heading: Heading) fails Refusal {
  spec line = Meaning.thread((old heading).id, (old heading).state, (old heading).name)
  claim has_read(old self, line, self, if fails refused { refused } else { none })

  if @ids.has(heading.id) {
    clashing_thread = @find_or_latest(thread => thread.id == heading.id)
    fail Refusal { problem: :repeated_id, clashing_thread }
  }

  @ids.add(heading.id)
  if @entry.take() is some(entry) { add_thread(edit @dump, entry, is_cut_off: false) }
  @entry = Entry { heading }
  @written = proof_only(after(@written, line))
}

pub fn Draft.mark_main(edit self) fails Refusal {
  claim has_read(old self, :main, self, if fails refused { refused } else { none })

  if @has_main {
    clashing_thread = @find_or_latest(thread => thread.is_main)
    fail Refusal { problem: :second_main, clashing_thread }
  }

  edit entry = @entry else fail Refusal { problem: :outside_thread }
  entry.is_main = true
  @has_main = true
  @written = proof_only(after(@written, :main))
}

pub fn Draft.add_frame(edit self, take frame: Text) fails Refusal {
  spec line = Meaning.at(old frame)
  claim has_read(old self, line, self, if fails refused { refused } else { none })

  edit entry = @entry else fail Refusal { problem: :outside_thread }
  entry.stack.frames.push(frame)
  @written = proof_only(after(@written, line))
}

pub fn Draft.add_hold(edit self, take lock: Text) fails Refusal {
  spec line = Meaning.holds(old lock)
  claim has_read(old self, line, self, if fails refused { refused } else { none })

  edit entry = @entry else fail Refusal { problem: :outside_thread }
  entry.holds.push(lock)
  @written = proof_only(after(@written, line))
}

pub fn Draft.set_wait(edit self, take lock: Text) fails Refusal {
  spec line = Meaning.waits(old lock)
  claim has_read(old self, line, self, if fails refused { refused } else { none })

  edit entry = @entry else fail Refusal { problem: :outside_thread }
  if entry.waits_for is not none {
    fail Refusal { problem: :second_wait, clashing_thread: @dump.threads.size }
  }

  entry.waits_for = lock
  @written = proof_only(after(@written, line))
}

// The latest thread isn't in the dump yet, so it's the one that's left if none of those matches.
fn Draft.find_or_latest(self, matches: fn(Thread) -> Bool) -> Size {
  @dump.threads.find_where(matches) else @dump.threads.size
}

// After a clash, the threads from the clashing one on are left out. They may have run together with
// other threads or dumps, and their waits could make up a cycle that never existed.
pub fn Draft.finish(take self, is_cut_short: Bool, clashing_thread: Size?) -> Dump {
  proved require if clashing_thread is some(at) { is_cut_short and at < @written.size }
  claim are_read_as(
    trusted(old @written, clashing_thread),
    is_cut_short,
    result.threads,
    result.groups,
  )

  if @entry.take() is some(entry) { add_thread(edit @dump, entry, is_cut_off: is_cut_short) }
  if clashing_thread is some(at) { @dump.cut_before(at) } else { @dump }
}

fn add_thread(edit dump: Dump, take entry: Entry, is_cut_off: Bool) {
  proved require every thread in dump.threads { thread.id != entry.heading.id }

  entry.stack.is_cut_off = is_cut_off

  // A lock that was entered twice is held once, and the order of locks means nothing.
  entry.holds.sort()
  entry.holds.dedup()
  dump.add(entry)
}
