import threaddump { MainThread }
import ./helpers { read_whole_dump }

test "the main thread's chain is followed both ways" {
  report = read_whole_dump(
    "thread 0 running;holds net;thread 1 blocked;holds db;waits net;"
      + "thread 2 blocked;main;holds ui;waits db;thread 3 blocked;holds a;waits ui;"
      + "thread 4 blocked;waits a;thread 5 blocked;waits db"
  )

  expect report.main
    == MainThread { thread: 2, chain: [2, 1, 0], blocker: 0, waiting_behind: [3, 4] }
}

test "a chain goes around a deadlock once" {
  report = read_whole_dump(
    "thread 0 blocked;main;waits a;thread 1 blocked;holds a;waits b;thread 2 blocked;holds b;waits a"
  )

  expect report.main == MainThread { thread: 0, chain: [0, 1, 2], blocker: 0, waiting_behind: [] }
}

test "the main thread's blocker needn't be the worst" {
  report = read_whole_dump(
    "thread 0 blocked;main;waits a;thread 1 blocked;waits b;thread 2 blocked;waits b"
  )
  expect report.main == MainThread { thread: 0, chain: [0], blocker: 1, waiting_behind: [] }
  expect report.blockers[1].cause == :unknown_owner
}

test "a main thread that waits for no lock has no blocker" {
  report = read_whole_dump("thread 0 running;main;holds ui;thread 1 blocked;waits ui")
  expect report.main == MainThread { thread: 0, chain: [0], blocker: none, waiting_behind: [1] }
}

test "a thread isn't the main one just by its name" {
  expect read_whole_dump("thread 1 running main").main is none
}
