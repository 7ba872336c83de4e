import threaddump { Holder, Wait }
import ./helpers { read_upload, read_whole_dump }

test "a waiting thread is connected with the owner, which may come later in the dump" {
  report =
    read_whole_dump("thread a blocked;waits db;thread b running;holds db;thread c blocked;waits db")
  expect report.waits == [
    Wait { thread: 0, lock: "db", owner: :known(Holder { thread: 1 }) },
    Wait { thread: 2, lock: "db", owner: :known(Holder { thread: 1 }) },
  ]
}

test "a lock whose owner is missing is unknown" {
  report = read_whole_dump("thread a blocked;waits db;thread b running;holds db_pool;holds DB")
  expect report.waits == [Wait { thread: 0, lock: "db", owner: :unknown }]
}

test "an owner isn't carried over from the previous dump" {
  reports = read_upload("dump\nthread a running\nholds db\nend\ndump\nthread b blocked\nwaits db\n")
  expect reports[1].waits == [Wait { thread: 0, lock: "db", owner: :unknown }]
}

test "no owner is picked from several holders" {
  report =
    read_whole_dump("thread a blocked;waits db;thread b running;holds db;thread c idle;holds db")
  expect report.waits == [Wait { thread: 0, lock: "db", owner: :several }]
}
