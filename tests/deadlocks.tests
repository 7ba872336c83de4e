import ./helpers { events_of, read_damaged_dump, read_upload, read_whole_dump, reports_among }

const first_half = "thread 1 blocked\nholds a\nwaits b\n"
const second_half = "thread 2 blocked\nholds b\nwaits a\n"

test "each cycle is reported once, in the order of its waits" {
  report = read_whole_dump(
    "thread 0 blocked;holds a;waits c;thread 1 blocked;holds b;waits a;"
      + "thread 2 blocked;holds c;waits b;thread 3 blocked;waits a;"
      + "thread 4 blocked;holds x;waits y;thread 5 blocked;holds y;waits x"
  )

  expect report.deadlocks == [[0, 2, 1], [4, 5]]
}

test "a thread that waits for its own lock is deadlocked" {
  expect read_whole_dump("thread 1 blocked;holds a;waits a").deadlocks == [[0]]
}

test "waits from different dumps never make a cycle" {
  between = each("end\ndump\n", "dump\n", "dmup\n", "end\n", "at fdump\nthread 1 running\n")
  for report in reports_among(events_of("dump\n{first_half}{between}{second_half}end\n")) {
    expect report.deadlocks.is_empty()
  }
}

test "a cycle isn't reported if a later line shows that its threads may have run together" {
  upload = each(
    "dump\n{first_half}at fdump\n{second_half}thread 1 running\nend\n",
    "dump\n{first_half}main\nat fdump\n{second_half}main\nend\n",
    "dump\nthread 1 blocked\nwaits a\nat fthread 2 blocked\nholds a\nwaits b\nend\n",
  )

  (report, _) = read_damaged_dump(upload)
  expect report.deadlocks.is_empty()
}

test "a cycle in a dump that's cut short is reported" {
  expect read_upload("dump\n{first_half}{second_half}at Sto")[0].deadlocks == [[0, 1]]
}

test "a cut in a lock's name doesn't make a cycle" {
  upload = "dump\n{first_half}thread 2 blocked\nholds b\nwaits ab\nend\n"
  for report in reports_among(events_of(upload[..each(0..=upload.size)])) {
    expect report.deadlocks.is_empty()
  }
}

test "a lock with several holders isn't part of a deadlock" {
  expect read_whole_dump("{first_half}{second_half}thread 3 running;holds a").deadlocks.is_empty()
}
