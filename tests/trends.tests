// Follows blockers from dump to dump. A semicolon stands for a line break.

import ./helpers { reports_on }

const waiter = "thread 1 blocked;at borrow;waits pool"
const owner = "thread 3 running;holds pool;at get:5;at evict:1;at run"
const dump_a = "{waiter};{owner};end"

// Sums up each blocker of the last dump in a few words.
fn outline(dumps: [Text]) -> List<Text> {
  report = reports_on(dumps)[dumps.size - 1]
  report.blockers.map(blocker => {
    ids = blocker.threads.map(at => copy report.threads[at].id).sorted().join("+")
    var text = "{blocker.lock else ids} for {blocker.dumps}"
    if blocker.continues is some(at) { text.add(" from {at}") }
    text
  })
}

test "a thread that keeps a lock and stands still" {
  expect outline([dump_a]) == ["3 for 1"]
  expect outline([dump_a, dump_a]) == ["3 for 2 from 0"]
  expect outline([dump_a, dump_a, dump_a]) == ["3 for 3 from 0"]
}

test "a thread that keeps a lock as it moves, and then stops" {
  moved = "{waiter};thread 3 running;holds pool;at get:6;at evict:2;at run;end"
  expect outline([dump_a, moved]) == ["3 for 2 from 0"]
  expect outline([dump_a, moved, moved]) == ["3 for 3 from 0"]
}

test "a lock that changes hands, and is then let go" {
  taken = dump_a.replace("thread 3", "thread 2")
  expect outline([dump_a, taken]) == ["2 for 1"]
  expect outline([dump_a, taken, "thread 1 running;end"]) == []
}

test "a deadlock that forms, and is then listed in another order" {
  first = "thread 1 blocked;holds a;waits b"
  second = "thread 2 blocked;holds b"
  dumps = ["{first};{second};end", "{first};{second};waits a;end", "{second};waits a;{first};end"]
  expect outline(dumps[..2]) == ["1+2 for 1"]
  expect outline(dumps) == ["1+2 for 2 from 0"]
}

test "a thread that's cut off in one dump" {
  cut = "{waiter};thread 3 running;holds pool;at get:5"
  expect outline([dump_a, cut]) == ["3 for 2 from 0"]
  expect outline([dump_a, cut, dump_a]) == ["3 for 3 from 0"]
}

test "a thread that's missing from a cut dump" {
  expect outline([dump_a, waiter]) == ["pool for 1"]
  expect outline([dump_a, waiter, dump_a]) == ["3 for 1"]
}

test "a thread that blocks with another lock, beside an owner that stays unknown" {
  first = "{waiter};{owner};thread 4 blocked;waits socket;end"
  expect outline([first, first.replace("pool", "disk")]) == ["3 for 1", "socket for 2 from 1"]
}

test "a thread continues only by a lock that is waited for in both dumps" {
  both = "thread 3 running;holds a;holds b;end"
  first = "thread 1 blocked;waits a;{both}"
  expect outline([first, "thread 1 blocked;waits b;{both}"]) == ["3 for 1"]
  expect outline([first, "thread 1 blocked;waits b;thread 2 blocked;waits a;{both}"])
    == ["3 for 2 from 0"]
}

test "a deadlock doesn't continue if any id or wait differs" {
  first = "thread 1 blocked;holds a;waits b;thread 2 blocked;holds b;holds c;waits a;end"
  second = each(
    first.replace("waits b", "waits c"),
    first.replace("thread 2", "thread 3"),
    first.replace("holds a;", "").replace("end", "thread 3 blocked;holds a;holds d;waits b;end"),
  )

  expect reports_on([first, second])[1].blockers.map(blocker => (blocker.cause, blocker.continues))
    == [(:deadlock, none)]
}

test "several holders continue by their lock, whoever they are" {
  first = "{waiter};thread 2 running;holds pool;{owner};end"
  others = "{waiter};thread 4 running;holds pool;thread 5 running;holds pool;end"
  expect outline([first, others]) == ["pool for 2 from 0"]
  expect outline([first, "{waiter};end"]) == ["pool for 1"]
  expect outline([first, dump_a]) == ["3 for 1"]
}
