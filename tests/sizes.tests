// Generated inputs are small, so these dumps are written by hand to be as large as real ones.

import threaddump { LikelyOwner, Stack, State, Stuck, Thread }
import ./helpers { read_damaged_dump, read_series, read_upload, read_whole_dump }

// A line for each number below the count. A semicolon stands for a line break.
fn numbered(count: Size, line: fn(Size) -> Text) -> Text {
  List<Text>.filled_by(count, at => line(at)).join(";")
}

// Each thread has its own number of frames and locks, and some have hundreds.
fn frames_of(at: Size) -> List<Text> {
  List.filled_by(at * 7 % 300, depth => "app.Worker{at % 5}.step(Worker.java:{depth})")
}

fn locks_of(at: Size) -> List<Text> { List.filled_by(at % 130, n => "0x{at}-{n.zero_pad(3)}") }

test "every line of a dump of ordinary size is in its report" {
  threads = List.filled_by(400, at => Thread {
    id: "0x{at.hex(12)}",
    state: State.all[at % 3],
    name: "pool-{at / 50} worker {at}",
    is_main: at == 333,
    holds: locks_of(at),
    waits_for: if at % 2 == 0 { none } else { "0x{at - 1}-000" },
    group: at % 300,
  })

  var upload = "dump\n"
  for at, thread in threads {
    upload.add("thread {thread.id} {thread.state.name} {thread.name}\n")
    for frame in frames_of(at) { upload.add("  at {frame}\n") }
    for lock in reverse thread.holds { upload.add("  holds {lock}\n") }
    if thread.waits_for is some(lock) { upload.add("  waits {lock}\n") }
    if thread.is_main { upload.add("  main\n") }
  }

  report = read_upload("{upload}end\n")[0]
  expect report.threads == threads
  expect report.groups.map(group => group.stack)
    == List.filled_by(300, at => Stack { frames: frames_of(at) })
}

test "stacks that differ only in one deep frame aren't folded, and their thread has moved" {
  changed = each(0, 64, 1024, 4999)
  was = numbered(5000, depth => "at f{depth}")
  now = numbered(5000, depth => if depth == changed { "at other" } else { "at f{depth}" })
  upload = "dump;thread 1 running;{was};thread 2 running;{was};end;"
    + "dump;thread 1 running;{was};thread 2 running;{now};end;"

  reports = read_upload(upload)
  expect reports.map(report => report.groups.size) == [1, 2]
  expect reports[1].stuck == [Stuck { thread: 0, dumps: 2 }]
}

test "a deadlock is found through any of a thread's many locks" {
  holds = numbered(2000, n => "holds l{n}")
  report = read_whole_dump(
    "thread 1 blocked;{holds};waits a;thread 2 blocked;holds a;waits l{each(0, 4, 999, 1999)}"
  )

  expect report.deadlocks == [[0, 1]]
}

test "an id that repeats is noticed, however late it first came" {
  threads = numbered(3000, id => "thread {id} idle")
  repeated = each(0, 64, 2999)
  (report, bad) = read_damaged_dump("dump;{threads};thread {repeated} idle;end;")
  expect report.is_cut_short and report.threads.size == repeated
  expect bad.number == 3002 and bad.problem == :repeated_id
}

test "long words that differ only at their ends are kept apart" {
  long = "x".repeat(70_000)
  report = read_whole_dump(
    "thread {long}1 blocked {long};at {long}1;waits {long}1;"
      + "thread {long}2 running;at {long}2;holds {long}2"
  )

  expect report.threads[0].name == long
  expect report.groups.map(group => group.stack.frames) == [["{long}1"], ["{long}2"]]
  expect report.waits.map(wait => wait.owner) == [:unknown]
}

test "a thread is counted as stuck through hundreds of dumps" {
  reports = read_upload("dump\nthread 1 running\nat spin\nend\n".repeat(300))
  for at in 1..300 {
    expect reports[at].stuck == [Stuck { thread: 0, dumps: at + 1 }]
  }
}

// If the name were read once for each thread, this would run into the test's time limit.
test "a long lock name doesn't slow down the threads that are held up behind it" {
  long = "x".repeat(16_000_000)
  waiters = numbered(20_000, id => "thread {id} blocked;waits a")
  report = read_whole_dump("thread first blocked;holds a;waits {long};{waiters}")
  expect report.blockers.map(blocker => blocker.held_up.size) == [20_001]
}

// If the steady frames were copied for each cut dump, this would run into the test's time limit.
test "a deep stack doesn't slow down the cut dumps that follow it" {
  start = "dump;thread 1 blocked;waits a;thread 2 running;holds a;"
  whole = "{start}{numbered(200_000, depth => "at f{depth}")};end;"
  reports = read_upload(whole + start.repeat(20_000) + whole)
  last = reports[20_001].blockers[0]
  expect last.dumps == 20_002 and last.steady_frames == 200_000
}

// If the thread's stack were compared, or its id read, once for each lock, this would run into the
// test's time limit.
test "a large thread doesn't slow down the blockers of its many locks" {
  is_shared = each(false, true)
  waiters = numbered(
    20_000,
    n => "thread {n} blocked;waits l{n}" + if is_shared { ";holds l{n}" } else { "" },
  )
  holds = numbered(20_000, n => "holds l{n}")
  long = "x".repeat(8_000_000)
  dumps = ["1", "1", "2"].map(id => "{waiters};thread {long}{id} running;at {long};{holds};end")
  reports = read_series(dumps + ["end"])
  expect reports[1].blockers.all(blocker => blocker.trend == :frozen)
  expect reports[2].blockers[0].trend == if is_shared { :lasting } else { :handed_over }
  expect reports[3].cleared.size == if is_shared { 20_000 } else { 1 }
}

// If the thread's id and name were copied, or the holders found, for each lock or cut dump, this
// would run into the test's time limit.
test "a large thread doesn't slow down the blockers that have it as their likely owner" {
  long = "x".repeat(8_000_000)
  holds = numbered(20_000, n => "holds l{n}")
  waiters = numbered(20_000, n => "thread {n} blocked;waits l{n}")
  upload = "dump;thread {long} running {long};{holds};end;dump;{waiters};"
    + "dump;thread 1 blocked;waits l0;".repeat(20_000)

  reports = read_upload(upload)
  expect reports[1].blockers.count(blocker => blocker.likely_owner?.dumps_ago == 1) == 20_000
  short = "{long[..200]}…"
  expect reports[20_001].blockers[0].likely_owner
    == LikelyOwner { dumps_ago: 20_001, thread: 0, id: short, name: short }
}

// If the likely owner's id were compared with a later dump's once for each lock, this would run
// into the test's time limit.
test "a long id doesn't slow down the search for a likely owner among the whole threads" {
  long = "x".repeat(8_000_000)
  holds = numbered(20_000, n => "holds l{n}")
  waiters = numbered(20_000, n => "thread {n} blocked;waits l{n}")
  reports = read_series([
    "thread {long}1 running;{holds};end",
    "thread {long}2 idle;{waiters}",
    "thread {long}2 idle;{waiters}",
    "thread {long}1 idle;{waiters}",
  ])

  expect reports.map(report => report.blockers.count(blocker => blocker.likely_owner is not none))
    == [0, 20_000, 20_000, 0]
}
