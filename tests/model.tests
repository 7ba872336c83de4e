// Checks whole reports against a slow model that follows README.md. The model works on the threads
// that the text was written from, and calls none of the library.

import threaddump {
  Blocker, Cause, Event, Holder, Owner, Reader, Report, Stack, State, Stuck, Wait,
}

// With so few names, threads often share a stack or a lock. Some begin with others, so that a cut
// could turn one into another.
type Name = a | ab | abc | d | e

data Sample { state: State, frames: List<Name>, holds: List<Name>, waits_for: Name?, is_main: Bool }

// A generated list of locks is often long, and then nearly every lock has several holders. So a
// thread's shape has a few at most.
data Shape { state: State, frames: [Bool?; 2], holds: [Name?; 2], waits_for: Name?, is_main: Bool }

// A thread's id is its position.
data Snapshot { threads: List<Sample> = [], is_cut_short: Bool = true }

fn samples_of(shapes: [Shape]) -> List<Sample> {
  main = shapes.find_where(shape => shape.is_main)
  List.filled_by(shapes.size, at => Sample {
    state: shapes[at].state,
    frames: shapes[at].frames.filter_map(frame => frame.map(is_a => if is_a {
      Name.a
    } else {
      Name.ab
    })),
    holds: shapes[at].holds.filter_map(lock => lock),
    waits_for: shapes[at].waits_for,
    is_main: main == at,
  })
}

// Writes a dump, and notes what a reader should know at the end of each line.
type Writer {
  text: Text = "",
  snapshot: Snapshot = Snapshot {},
  known: List<(Size, Snapshot)> = [],
}

fn Writer.line(edit self, line: Str) {
  @text.add("{line}\n")
  @known.push((@text.size, @snapshot))
}

fn write(samples: [Sample]) -> Writer {
  var writer = Writer {}
  writer.line("dump")
  for at, sample in samples {
    writer.snapshot.threads.push(Sample {
      state: sample.state,
      frames: [],
      holds: [],
      waits_for: none,
      is_main: false,
    })

    writer.line("thread {at} {sample.state.name}")
    if sample.is_main {
      writer.snapshot.threads[at].is_main = true
      writer.line("  main")
    }

    for lock in sample.holds {
      writer.snapshot.threads[at].holds.push(lock)
      writer.line("  holds {lock.name}")
    }

    if sample.waits_for is some(lock) {
      writer.snapshot.threads[at].waits_for = lock
      writer.line("  waits {lock.name}")
    }

    for frame in sample.frames {
      writer.snapshot.threads[at].frames.push(frame)
      writer.line("  at {frame.name}")
    }
  }

  writer.snapshot.is_cut_short = false
  writer.text.add("end")
  writer.known.push((writer.text.size, writer.snapshot))
  writer
}

fn Snapshot.matching(self, matches: fn(Size) -> Bool) -> List<Size> {
  List<Size>.filled_by(@threads.size, at => at).filter(at => matches(at))
}

fn Snapshot.stack(self, at: Size) -> Stack {
  Stack {
    frames: @threads[at].frames.map(frame => copy frame.name),
    is_cut_off: @is_cut_short and at == @threads.size - 1,
  }
}

fn Snapshot.holders(self, lock: Name) -> List<Size> {
  @matching(at => @threads[at].holds.has(lock))
}

fn Snapshot.next(self, at: Size) -> Size? {
  [owner] = @holders(try @threads[at].waits_for) else return none
  owner
}

fn Snapshot.chain(self, start: Size) -> List<Size> {
  var chain: List<Size> = [start]
  while @next(chain[chain.size - 1]) is some(owner) and not chain.has(owner) { chain.push(owner) }
  chain
}

fn Snapshot.is_deadlocked(self, at: Size) -> Bool {
  @next(at) is some(owner) and @chain(owner).has(at)
}

fn Snapshot.wait(self, thread: Size) -> Wait? {
  lock = try @threads[thread].waits_for
  owner: Owner = match @holders(lock) {
    [] => :unknown
    [only] => :known(Holder { thread: only })
    else => :several
  }

  Wait { thread, lock: lock.name, owner }
}

// The cause, the sorted threads to blame and the lock, for a thread that waits.
fn Snapshot.blame(self, at: Size) -> (Cause, List<Size>, Text?)? {
  if @threads[at].waits_for is none { return none }

  chain = @chain(at)
  last = chain[chain.size - 1]
  if @is_deadlocked(last) { return (:deadlock, @chain(last).sorted(), none) }

  lock = @threads[last].waits_for
    else return (if @stack(last).is_cut_off { :cut_off_thread } else { :thread }, [last], none)

  (
    if @holders(lock).is_empty() { :unknown_owner } else { :several_owners },
    @holders(lock),
    lock.name,
  )
}

fn Snapshot.is_unmoved(self, earlier: Snapshot, at: Size) -> Bool {
  was = earlier.threads.get(at) else return false
  now = @threads[at]
  was.state == now.state
    and was.waits_for == now.waits_for
    and Set.of(was.holds) == Set.of(now.holds)
    and earlier.stack(at) == @stack(at)
    and not @stack(at).is_cut_off
}

fn stuck_at_end(snapshots: [Snapshot]) -> List<Stuck> {
  latest = snapshots[snapshots.size - 1]
  latest.matching(_ => true).filter_map(at => {
    var dumps = 1
    while dumps < snapshots.size and latest.is_unmoved(snapshots[snapshots.size - 1 - dumps], at) {
      dumps += 1
    }

    thread = latest.threads[at]
    is_wanted =
      latest.threads.any(other => other.waits_for is some(lock) and thread.holds.has(lock))
    is_busy = thread.state != :idle and not thread.frames.is_empty()
    if dumps >= 2 and (is_busy or is_wanted or thread.waits_for is not none) {
      Stuck { thread: at, dumps }
    } else {
      none
    }
  })
}

fn blame_of(blocker: Blocker) -> (Cause, List<Size>, Text?) {
  (blocker.cause, blocker.threads.sorted(), blocker.lock)
}

fn expect_report(report: Report, model: Snapshot) {
  all = model.matching(_ => true)
  expect report.is_cut_short == model.is_cut_short
  expect report.threads.map(thread => thread.id) == all.map(at => "{at}")
  expect report.groups.sum(group => group.threads.size) == all.size
  expect report.groups.map(group => group.threads[0]).is_sorted()
  for at, thread in report.threads {
    sample = model.threads[at]
    expect thread.state == sample.state and thread.is_main == sample.is_main
    expect thread.holds
      == Name.all.filter(lock => sample.holds.has(lock)).map(lock => copy lock.name).sorted()
    expect report.groups[thread.group].stack == model.stack(at)
    expect report.groups[thread.group].threads
      == model.matching(other => model.stack(other) == model.stack(at))
  }

  expect report.waits == all.filter_map(at => model.wait(at))
  expect report.deadlocks.flat_map(cycle => cycle).sorted()
    == model.matching(at => model.is_deadlocked(at))
  for cycle in report.deadlocks { expect cycle == model.chain(cycle[0]) }

  expect report.blockers.sum(blocker => blocker.held_up.size) == report.waits.size
  expect report.blockers.map(blocker => (-blocker.held_up.size, blocker.held_up[0])).is_sorted()
  expect report.blockers.flat_map(blocker => blocker.held_up).sorted()
    == report.waits.map(wait => wait.thread)
  for blocker in report.blockers {
    expect blocker.held_up == model.matching(at => model.blame(at) == blame_of(blocker))
  }

  expect report.main?.thread == model.threads.find_where(thread => thread.is_main)
  if report.main is some(main) {
    expect main.chain == model.chain(main.thread)
    expect main.blocker.map(at => blame_of(report.blockers[at])) == model.blame(main.thread)
    expect main.waiting_behind == model.matching(at => model.chain(at)[1..].has(main.thread))
  }
}

// Uploads each dump in chunks, cut to this many bytes if there's a number.
fn expect_uploads(uploads: [(List<Sample>, u16?)], chunk_size: Size) {
  var reader = Reader(), snapshots = List<Snapshot>()
  for (samples, cut) in uploads {
    written = write(samples)
    size = cut.map(bytes => Int(bytes) % written.text.size) else written.text.size

    var events = List<Event>()
    for chunk in written.text.bytes[..size].chunks(chunk_size) { events.append(reader.push(chunk)) }
    events.append(reader.end_upload())

    (_, model) = written.known.last_where(((end, _)) => end <= size) else {
      expect events.all(event => event is :bad_line(bad) and bad.problem == :unfinished)
      continue
    }

    [:report(report)] = events else panic("one upload should give one report")
    snapshots.push(model)
    expect_report(report, model)
    expect report.stuck == stuck_at_end(snapshots)
  }
}

type Step = add(Shape) | change(u8, Shape) | remove_last | upload | upload_cut(u16)

test "a process's uploads agree with the model" (
  first: [Shape; 4],
  steps: List<Step>,
  chunk_size: u8,
) {
  var shapes: List<Shape> = copy first[..], uploads = List<(List<Sample>, u16?)>()
  for step in steps + [Step.upload] {
    match step {
      :add(shape) => shapes.push(shape)
      :change(at, shape) => if not shapes.is_empty() { shapes[Int(at) % shapes.size] = shape }
      :remove_last => _ = shapes.pop()
      :upload => uploads.push((samples_of(shapes), none))
      :upload_cut(size) => uploads.push((samples_of(shapes), size))
    }
  }

  expect_uploads(uploads, Int(chunk_size) + 1)
}

// Each thread holds a lock of its own, so this tries every shape of chain and cycle that four
// threads can make. Nobody holds the fifth lock.
test "every way for four threads to wait agrees with the model" {
  choices: List<Name?> = [none, :a, :ab, :abc, :d, :e]
  for code in 0..choices.size.pow(4) {
    samples = List.filled_by(4, at => Sample {
      state: :blocked,
      frames: [:a],
      holds: [Name.all[at]],
      waits_for: choices[code / choices.size.pow(at) % choices.size],
      is_main: at == 1,
    })

    expect_uploads([(samples, none)], 1000)
  }
}

test "a deadlocked dump agrees with the model wherever it's cut" {
  samples = List.filled_by(3, at => Sample {
    state: :blocked,
    frames: [:abc, :ab],
    holds: [Name.all[at]],
    waits_for: Name.all[(at + 1) % 3],
    is_main: at == 0,
  })

  for size in 0..write(samples).text.size {
    expect_uploads([(samples, none), (samples, u16(size))], 7)
  }
}
