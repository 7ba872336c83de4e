import threaddump { Blocker }
import ./helpers { read_upload, read_whole_dump }

test "waits are followed to the thread at the end, and the worst blocker comes first" {
  report = read_whole_dump(
    "thread 0 blocked;waits x;thread 1 running;holds x;thread 2 blocked;waits a;"
      + "thread 3 blocked;holds a;waits b;thread 4 idle;holds b;thread 5 running;holds unwanted"
  )

  expect report.blockers == [
    Blocker { cause: :thread, threads: [4], held_up: [2, 3] },
    Blocker { cause: :thread, threads: [1], held_up: [0] },
  ]
}

test "a deadlock holds up its own threads and those behind it" {
  report = read_whole_dump(
    "thread 0 blocked;waits a;thread 1 blocked;holds a;waits b;thread 2 blocked;holds b;waits a"
  )

  expect report.blockers == [Blocker { cause: :deadlock, threads: [1, 2], held_up: [0, 1, 2] }]
}

test "all that wait for one unknown owner share a blocker, and none of them is blamed" {
  report = read_whole_dump(
    "thread 0 blocked;waits a;thread 1 blocked;holds a;waits db;thread 2 blocked;waits db"
  )

  expect report.blockers
    == [Blocker { cause: :unknown_owner, threads: [], lock: "db", held_up: [0, 1, 2] }]
}

test "a lock with several holders names them all" {
  report =
    read_whole_dump("thread 0 idle;holds db;thread 1 blocked;waits db;thread 2 running;holds db")
  expect report.blockers
    == [Blocker { cause: :several_owners, threads: [0, 2], lock: "db", held_up: [1] }]
}

test "a thread that was cut off isn't taken for one that waits for nothing" {
  report = read_upload("dump\nthread 0 blocked\nwaits a\nthread 1 blocked\nholds a\nwai")[0]
  expect report.blockers == [Blocker { cause: :cut_off_thread, threads: [1], held_up: [0] }]
}
