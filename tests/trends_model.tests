// Checks how blockers are followed against a slow model of README.md's rules. The model reads only
// the parts of each report that model.tests checks.

import threaddump { Blocker, LikelyOwner, Report, Stack, Thread, Trend }
import ./helpers { read_series }

// A blocker with its report, so that its threads can be looked up.
data Sighting { report: Report, blocker: Blocker }

fn sightings(report: Report) -> List<Sighting> {
  report.blockers.map(blocker => Sighting { report, blocker })
}

fn Sighting.blamed(self) -> List<Thread> { @blocker.threads.map(at => copy @report.threads[at]) }

fn Sighting.is_one_thread(self) -> Bool { @blocker.cause is :thread | :cut_off_thread }

// The id of the lock's owner, if it's waited for and its owner is known.
fn owner_of(report: Report, lock: Str) -> Text? {
  wait = try report.waits.first_where(each => each.lock == lock)
  if wait.owner is :known(holder) { report.threads[holder.thread].id } else { none }
}

fn Sighting.continues(self, was: Sighting) -> Bool {
  if @is_one_thread() and was.is_one_thread() {
    id = copy @blamed()[0].id
    if was.blamed()[0].id != id { return false }
    return is_unmoved(was.report, @report, was.blamed()[0]) or @report.waits.any(wait => {
      owner_of(@report, wait.lock) == id and owner_of(was.report, wait.lock) == id
    })
  }

  if @blocker.cause != was.blocker.cause { return false }
  if @blocker.cause != :deadlock { return @blocker.lock == was.blocker.lock }

  Map.of(@blamed(), thread => (copy thread.id, copy thread.waits_for))
    == Map.of(was.blamed(), thread => (copy thread.id, copy thread.waits_for))
}

// The blocker in each of its reports in a row, with the latest first.
fn run_of(earlier: [Report], now: Sighting) -> List<Sighting> {
  var run: List<Sighting> = [now]
  for report in reverse earlier {
    matches = sightings(report).filter(was => run[run.size - 1].continues(was))
    expect matches.size <= 1
    if matches.is_empty() { break }
    run.push(matches[0])
  }

  run
}

fn stack_of(report: Report, thread: Thread) -> Stack { report.groups[thread.group].stack }

fn has_moved(previous: Report, report: Report, now: Thread) -> Bool {
  was = previous.threads.first_where(thread => thread.id == now.id) else return false
  if stack_of(previous, was).is_cut_off or stack_of(report, now).is_cut_off { return false }

  (was.name, was.state, was.holds, was.waits_for) != (now.name, now.state, now.holds, now.waits_for)
    or stack_of(previous, was) != stack_of(report, now)
}

fn is_unmoved(previous: Report, report: Report, was: Thread) -> Bool {
  now = report.threads.first_where(thread => thread.id == was.id) else return false
  not stack_of(previous, was).is_cut_off
    and not stack_of(report, now).is_cut_off
    and not has_moved(previous, report, now)
}

fn Sighting.trend_after(self, previous: Report) -> Trend {
  if sightings(previous).any(was => @continues(was)) {
    stuck = @report.stuck.count(entry => @blocker.threads.has(entry.thread))
    if stuck > 0 and stuck == @blocker.threads.size { return :frozen }
    if @blamed().any(thread => has_moved(previous, @report, thread)) { return :busy }
    return :lasting
  }

  for wait in @report.waits {
    if @is_one_thread()
        and owner_of(@report, wait.lock) == @blamed()[0].id
        and owner_of(previous, wait.lock) is some(id)
        and id != @blamed()[0].id {
      return :handed_over
    }
  }

  if previous.is_cut_short or @report.is_cut_short { :unsure } else { :new }
}

fn steady_frames_of(run: [Sighting]) -> Int? {
  if not run[0].is_one_thread() { return none }

  stacks = run.map(each => stack_of(each.report, each.blamed()[0]))
  whole = stacks.filter(stack => not stack.is_cut_off)
  if stacks[0].is_cut_off or whole.size < 2 { return none }

  frames = whole[0].frames
  var count = frames.size
  while not whole.all(stack => stack.frames.ends_with(frames.last_items(count))) { count -= 1 }
  count
}

fn Sighting.has_cleared_in(self, report: Report) -> Bool {
  not report.is_cut_short
    and not sightings(report).any(now => now.continues(self))
    and (@blamed().is_empty() or @blamed().any(was => not is_unmoved(@report, report, was)))
    and @blocker.held_up.all(at => {
      was = @report.threads[at]
      report.threads.first_where(now => now.id == was.id)?.waits_for != was.waits_for
    })
}

fn Sighting.likely_owner_after(self, earlier: [Report]) -> LikelyOwner? {
  owner = try @last_holder_in(earlier)
  same = @report.threads.filter(thread => thread.id == owner.id)
  if same.all(thread => stack_of(@report, thread).is_cut_off) { owner } else { none }
}

fn Sighting.last_holder_in(self, earlier: [Report]) -> LikelyOwner? {
  if not @report.is_cut_short or @blocker.cause != :unknown_owner { return none }

  (previous, lock) = (try earlier.last(), try @blocker.lock)
  if previous.threads.count(thread => thread.holds.has(lock)) == 1 {
    thread = try previous.threads.find_where(each => each.holds.has(lock))
    holder = previous.threads[thread]
    return LikelyOwner { dumps_ago: 1, thread, id: holder.id, name: holder.name }
  }

  before = sightings(previous)
  was = try before.first_where(each => @continues(each))
  owner = try was.likely_owner_after(earlier[..earlier.size - 1])
  LikelyOwner { ..owner, dumps_ago: owner.dumps_ago + 1 }
}

fn expect_followed(reports: [Report]) {
  for at, report in reports {
    earlier = reports[..at]
    before = earlier.last_items(1).flat_map(previous => sightings(previous))
    expect report.cleared
      == List<Size>.filled_by(before.size, i => i).filter(i => before[i].has_cleared_in(report))
    for now in sightings(report) {
      run = run_of(earlier, now)
      expect now.blocker.continues == before.find_where(was => now.continues(was))
      expect now.blocker.dumps == run.size
      expect now.blocker.steady_frames == steady_frames_of(run)
      expect now.blocker.likely_owner == now.likely_owner_after(earlier)
      expect now.blocker.trend == if at == 0 { :unsure } else { now.trend_after(reports[at - 1]) }
    }
  }
}

// With so few names, a small change often makes, ends or hands over a blocker.
type Name = a | b | c | d

data Sample {
  id: Name,
  is_named: Bool = false,
  is_idle: Bool = false,
  frames: [Bool?; 3] = [true, true, true],
  holds: [Name?; 2] = [none, none],
  waits_for: Name? = none,
}

fn lines_of(samples: [Sample]) -> List<Text> {
  var lines = List<Text>(), ids = Set<Name>()
  for sample in samples {
    if ids.has(sample.id) { continue }
    ids.add(sample.id)
    state = if sample.is_idle { "idle" } else { "running" }
    lines.push("thread {sample.id.name} {state} {sample.is_named}")
    for lock in sample.holds.filter_map(each => each) { lines.push("holds {lock.name}") }
    if sample.waits_for is some(lock) { lines.push("waits {lock.name}") }
    for frame in sample.frames.filter_map(each => each) { lines.push("at {frame}") }
  }

  lines
}

type Change =
  | nothing
  | rename
  | toggle_state
  | frames([Bool?; 3])
  | holds([Name?; 2])
  | waits_for(Name?)
  | swap_ids(Name)
  | swap_places(Name)
  | replace(Sample)

// Changes the thread in one place, and then takes a dump, which may be cut after some lines.
data Step { place: Name, change: Change, cut: (Bool, u8)? }

fn apply(edit samples: List<Sample>, at: Size, change: Change) {
  match change {
    :nothing => {}
    :rename => samples[at].is_named = not samples[at].is_named
    :toggle_state => samples[at].is_idle = not samples[at].is_idle
    :frames(frames) => samples[at].frames = frames
    :holds(holds) => samples[at].holds = holds
    :waits_for(lock) => samples[at].waits_for = lock
    :swap_ids(other) => {
      id = samples[at].id
      samples[at].id = replace(edit samples[Int(other)].id, id)
    }
    :swap_places(other) => samples.swap(at, Int(other))
    :replace(sample) => samples[at] = sample
  }
}

test "blockers agree with the model as a process changes" (waits: [Name?; 4], steps: [Step; 10]) {
  var dumps = List<Text>()
  var samples = Name.all.map(id => Sample { id, holds: [id, none], waits_for: waits[Int(id)] })
  for step in steps {
    apply(edit samples, Int(step.place), step.change)
    var lines = lines_of(samples) + ["end"]
    if step.cut is some((true, size)) { lines.truncate(Int(size) % lines.size) }
    dumps.push(lines.join(";"))
  }

  expect_followed(read_series(dumps))
}

// Each of three threads holds a lock and may wait, and the second dump lists them in reverse.
test "blockers agree with the model for every two ways that three threads can wait" {
  choices: List<Name?> = [none, :a, :b, :c, :d]
  shift = each(0, 1)  // With 1, every lock changes hands.
  for code in 0..choices.size.pow(6) {
    samples = List.filled_by(6, at => Sample {
      id: Name.all[at % 3],
      holds: [Name.all[(at + at / 3 * shift) % 3], none],
      waits_for: choices[code / choices.size.pow(at) % choices.size],
    })

    expect_followed(read_series([
      "{lines_of(samples[..3]).join(";")};end",
      "{lines_of(samples[3..].reversed()).join(";")};end",
    ]))
  }
}

// Generated runs seldom have several cut dumps in a row, which is when a likely owner is carried
// on.
test "blockers agree with the model for every four dumps of one lock, whole or cut" {
  waiter = "thread 1 blocked;waits a"
  bodies: List<Text> = [
    "thread 1 running",
    waiter,
    "thread 2 running first;holds a",
    "{waiter};thread 3 running second;holds a",
    "thread 3 running;holds a;thread 2 running;holds a;{waiter}",
    "thread 2 idle;{waiter};thread 3 idle",
  ]

  choices = bodies + bodies.map(body => "{body};end")
  for code in 0..choices.size.pow(4) {
    expect_followed(
      read_series(List.filled_by(4, at => copy choices[code / choices.size.pow(at) % choices.size]))
    )
  }
}
