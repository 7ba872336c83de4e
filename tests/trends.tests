// Follows blockers from dump to dump. A semicolon stands for a line break.

import ./helpers { events_of, read_series }

const waiter = "thread 1 blocked;at borrow;waits pool"
const owner = "thread 3 running;holds pool;at get:5;at evict:1;at run"
const pool_held = "{waiter};{owner};end"

// Sums up each blocker of the last dump in a few words, and then each that has cleared.
fn last_trends(dumps: [Text]) -> List<Text> {
  report = read_series(dumps)[dumps.size - 1]
  lines = report.blockers.map(blocker => {
    ids = blocker.threads.map(at => copy report.threads[at].id).sorted().join("+")
    var text = "{blocker.lock else ids} {blocker.trend.name} for {blocker.dumps}"
    if blocker.continues is some(at) { text.add(" from {at}") }
    if blocker.steady_frames is some(count) { text.add(", {count} steady") }
    text
  })

  lines + report.cleared.map(at => "{at} cleared")
}

test "a thread that keeps a lock and stands still" {
  expect last_trends([pool_held]) == ["3 unsure for 1"]
  expect last_trends([pool_held, pool_held]) == ["3 frozen for 2 from 0, 3 steady"]
  expect last_trends([pool_held, pool_held, pool_held]) == ["3 frozen for 3 from 0, 3 steady"]
}

test "a thread that keeps a lock as it moves, and then stops" {
  moved = "{waiter};thread 3 running;holds pool;at get:6;at evict:2;at run;end"
  expect last_trends([pool_held, moved]) == ["3 busy for 2 from 0, 1 steady"]
  expect last_trends([pool_held, moved, moved]) == ["3 frozen for 3 from 0, 1 steady"]
}

test "a lock that changes hands, and is then let go" {
  taken = pool_held.replace("thread 3", "thread 2")
  expect last_trends([pool_held, taken]) == ["2 handed_over for 1"]
  expect last_trends([pool_held, taken, "thread 1 running;end"]) == ["0 cleared"]
}

test "a deadlock that forms, and is then listed in another order" {
  first = "thread 1 blocked;holds a;waits b"
  second = "thread 2 blocked;holds b"
  dumps = ["{first};{second};end", "{first};{second};waits a;end", "{second};waits a;{first};end"]
  expect last_trends(dumps[..2]) == ["1+2 new for 1"]
  expect last_trends(dumps) == ["1+2 frozen for 2 from 0"]
}

test "a thread that's cut off in one dump" {
  cut = "{waiter};thread 3 running;holds pool;at get:5"
  expect last_trends([pool_held, cut]) == ["3 lasting for 2 from 0"]
  expect last_trends([pool_held, cut, pool_held]) == ["3 lasting for 3 from 0, 3 steady"]
}

test "a thread that's missing from a cut dump" {
  expect last_trends([pool_held, waiter]) == ["pool unsure for 1"]
  expect last_trends([pool_held, waiter, pool_held]) == ["3 unsure for 1"]
}

test "a thread that blocks with another lock, beside an owner that stays unknown" {
  first = "{waiter};{owner};thread 4 blocked;waits socket;end"
  expect last_trends([first, first.replace("pool", "disk")])
    == ["3 new for 1", "socket lasting for 2 from 1", "0 cleared"]
}

const evictor = "thread 3 running evictor;holds a;holds b;at spin;end"

test "a thread that has moved continues only by a lock that is waited for in both dumps" {
  first = "thread 1 blocked;waits a;{evictor}"
  moved = evictor.replace("at spin", "at exit")
  expect last_trends([first, "thread 1 blocked;waits b;{moved}"]) == ["3 new for 1", "0 cleared"]
  expect last_trends([first, "thread 1 blocked;waits b;thread 2 blocked;waits a;{moved}"])
    == ["3 busy for 2 from 0, 0 steady"]
}

test "an unmoved thread continues, whichever of its locks are waited for" {
  (holder, steady) = each((evictor, 1), ("thread 3 idle;holds a;holds b;end", 0))
  waiters = each("thread 1 blocked;waits b", "thread 1 blocked;waits b;thread 2 blocked;waits a")
  expect last_trends(["thread 1 blocked;waits a;{holder}", "{waiters};{holder}"])
    == ["3 frozen for 2 from 0, {steady} steady"]
}

test "an unmoved thread doesn't clear when its waiter gives up, and is new when that comes back" {
  holder = each(evictor, evictor.replace("running", "idle"), "thread 3 idle;holds a;end")
  waiting = "thread 1 blocked;waits a;{holder}"
  dumps: List<Text> = [waiting, "thread 1 running;{holder}", waiting]
  expect last_trends(dumps[..2]) == []
  expect last_trends(dumps) == ["3 new for 1"]
}

test "several holders clear without their waiter only if one of them has moved or gone" {
  other = "thread 2 idle;holds a"
  first = "thread 1 blocked;waits a;{other};{evictor}"
  expect last_trends([first, "{other};{evictor}"]) == []
  expect last_trends([first, each("{other};at f;{evictor}", evictor)]) == ["0 cleared"]
}

test "a thread that's cut off in either dump isn't unmoved" {
  cut = evictor.replace(";end", "")
  (on_a, on_b) = ("thread 1 blocked;waits a", "thread 1 blocked;waits b")
  expect last_trends(["{on_a};{cut}", "{on_b};{evictor}"]) == ["3 unsure for 1", "0 cleared"]
  expect last_trends(["{on_a};{evictor}", "{on_b};{cut}"]) == ["3 unsure for 1"]
}

test "a deadlock doesn't continue if any id or wait differs" {
  first = "thread 1 blocked;holds a;waits b;thread 2 blocked;holds b;holds c;waits a;end"
  second = each(
    first.replace("waits b", "waits c"),
    first.replace("thread 2", "thread 3"),
    first.replace("holds a;", "").replace("end", "thread 3 blocked;holds a;holds d;waits b;end"),
  )

  expect read_series([first, second])[1].blockers.map(blocker => (blocker.cause, blocker.continues))
    == [(:deadlock, none)]
}

test "several holders continue by their lock, whoever they are" {
  first = "{waiter};thread 2 running;holds pool;{owner};end"
  others = "{waiter};thread 4 running;holds pool;thread 5 running;holds pool;end"
  expect last_trends([first, others]) == ["pool lasting for 2 from 0"]
  expect last_trends([first, "{waiter};end"]) == ["pool new for 1"]
  expect last_trends([first, pool_held]) == ["3 new for 1"]
}

test "any change to a blamed thread makes its blocker busy" {
  changed = each(
    pool_held.replace("3 running", "3 running renamed"),
    pool_held.replace("3 running", "3 idle"),
    pool_held.replace("at get:5", "at deeper;at get:5"),
    pool_held.replace("holds pool", "holds pool;holds other"),
  )

  expect last_trends([pool_held, changed]) == ["3 busy for 2 from 0, 3 steady"]
}

test "several holders are frozen only if all are stuck, and busy if any has changed" {
  first = "{waiter};thread 2 running;holds pool;{owner}"
  moved = first.replace("2 running", "2 idle")
  expect last_trends(["{first};end", "{first};end"]) == ["pool frozen for 2 from 0"]
  expect last_trends(["{first};end", first]) == ["pool lasting for 2 from 0"]
  expect last_trends(["{first};end", moved]) == ["pool busy for 2 from 0"]
  expect last_trends(["{first};end", "{first};waits x;end"])
    == ["pool busy for 2 from 0", "x new for 1"]
}

test "several holders are frozen when those that remain are stuck, though another has let go" {
  remaining = "{waiter};thread 2 running;holds pool;{owner}"
  expect last_trends([
    "{remaining};thread 4 running;holds pool;end",
    "{remaining};thread 4 running;end",
  ]) == ["pool frozen for 2 from 0"]
}

test "a lock is handed over from the middle of a chain, and in a cut dump" {
  chained = "{waiter};thread 2 blocked;holds pool;waits x;end"
  expect last_trends([chained, pool_held]) == ["3 handed_over for 1"]
  expect last_trends([chained, "{waiter};{owner}"]) == ["3 handed_over for 1"]
}

test "a lock isn't handed over if nobody waited for it, or its owner is the same" {
  expect last_trends(["thread 2 running;holds pool;end", pool_held]) == ["3 new for 1"]
  expect last_trends(["{waiter};{owner};waits x;end", pool_held]) == ["3 new for 1"]
}

test "a blocker is new after a whole dump with no threads" {
  expect last_trends(["end", pool_held]) == ["3 new for 1"]
  expect last_trends(["", pool_held]) == ["3 unsure for 1"]
}

// The steady frames of thread 3 in each report. A stack with no `end` is cut off.
fn steady_in(stacks: [Text]) -> List<Size?> {
  dumps = stacks.map(stack => "{waiter};thread 3 running;holds pool;{stack}")
  read_series(dumps).map(report => report.blockers[0].steady_frames)
}

test "a frame that was once left is never steady again" {
  (first, other) = ("at f;at g;at h;end", "at f;at x;at h;end")
  expect steady_in([first, other, first, first]) == [none, 1, 1, 1]
  expect steady_in([first, "at h;end", first]) == [none, 1, 1]
  expect steady_in([first, "end", first]) == [none, 0, 0]
}

test "steady frames leave out stacks that are cut off" {
  (first, other) = ("at f;at g;at h;end", "at x;at g;at h;end")
  expect steady_in(["at f", first, first]) == [none, none, 3]
  expect steady_in([first, other, "at y", "at z", first]) == [none, 2, none, none, 2]
}

test "steady frames start again when the blocker does" {
  moved = pool_held.replace("at run", "at other")
  expect last_trends([moved, "end", pool_held, pool_held]) == ["3 frozen for 2 from 0, 3 steady"]
}

test "a blocker isn't cleared while any thread that it held up waits for the same lock" {
  behind = "thread 2 blocked;waits inner"
  first = "{behind};{waiter};holds inner;{owner};end"
  expect last_trends([first, "{behind};thread 1 running;holds inner;end"]) == ["1 new for 1"]
  expect last_trends([first, "thread 2 blocked;waits pool;end"]) == ["pool new for 1", "0 cleared"]
}

test "a blocker that continues isn't cleared, though all of its waiters are new" {
  expect last_trends([pool_held, pool_held.replace("thread 1", "thread 2")])
    == ["3 frozen for 2 from 0, 3 steady"]
}

test "nothing clears in a cut dump, but a cut dump's blockers can clear" {
  cut = each("thread 1 running", "")
  expect last_trends([pool_held, cut]) == []
  expect last_trends([pool_held, cut, "end"]) == []
  expect last_trends(["thread 2 blocked;waits x;{waiter}", "end"]) == ["0 cleared", "1 cleared"]
}

test "a dump that a bad line or a clash cuts short has no new or cleared blocker" {
  bad = each("junk", "thread 5 idle")
  upload = "dump;{pool_held};dump;thread 4 blocked;waits x;thread 5 idle;{bad};end;"
  [:report(_), :report(cut), :bad_line(_)] =
    events_of(upload) else panic("the second dump should be cut")
  expect cut.blockers.map(blocker => blocker.trend) == [:unsure] and cut.cleared.is_empty()
}
