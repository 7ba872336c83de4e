import threaddump { Event, Reader, Stack, Thread }
import ./helpers { events_of, read_damaged_dump, read_upload, read_whole_dump }

const sample = """
  # Two dumps, and the second has no end.
  dump café
  thread 1 blocked main
    main
    at Store.save
    at Screen.tap
    waits db_pool
  thread 2 running sync
    at Net.read
    holds db_pool
  end

  dump second
  thread 1 idle main
    at Loop.poll

  """

// Sums up each event in a few words. A semicolon stands for a line break.
fn event_summaries(upload: Str) -> List<Text> { events_of(upload).map(describe) }

fn describe(event: Event) -> Text {
  match event {
    :report(report) if report.is_cut_short => "{report.label} cut at {report.threads.size}"
    :report(report) => "{report.label} has {report.threads.size}"
    :bad_line(bad) => "line {bad.number} {bad.problem.name}"
  }
}

test "a report has the dump's threads and stacks" {
  report = read_upload(sample)[0]
  expect report.label == "café" and not report.is_cut_short
  expect report.threads[0] == Thread {
    id: "1",
    state: :blocked,
    name: "main",
    is_main: true,
    holds: [],
    waits_for: "db_pool",
    group: 0,
  }

  expect report.threads[1].holds == ["db_pool"]
  expect report.groups.map(group => group.stack.frames)
    == [["Store.save", "Screen.tap"], ["Net.read"]]
}

test "a dump is reported as soon as its end arrives" {
  var reader = Reader()
  expect reader.push("dump a\nthread 1 idle\n").is_empty()
  expect reader.push("end\n").map(describe) == ["a has 1"]
  expect reader.end_upload().is_empty()
}

test "the size of the chunks makes no difference" {
  var reader = Reader(), events = List<Event>()
  for chunk in sample.bytes.chunks(each(1..40)) { events.append(reader.push(chunk)) }
  expect events + reader.end_upload() == events_of(sample)
}

// Any of these may follow any other, so that lines are often out of place or run together.
table Piece  | text: Str {
  dump       | "dump é\n"
  first      | "thread 1 blocked\n"
  second     | "thread 2 running é\r\n"
  main       | "main\n"
  frame      | "\u{feff}at f\n"
  hold       | "holds a\n"
  wait       | "waits a"
  end        | "end"
  comment    | "#"
  line_break | "\n"
}

test "the size of the chunks makes no difference to a damaged upload" (pieces: List<Piece>) {
  upload = "dump\n" + pieces.map(piece => piece.text).join("")
  for size in 1..8 {
    var reader = Reader(), events = List<Event>()
    for chunk in upload.bytes.chunks(size) { events.append(reader.push(chunk) + reader.push("")) }
    expect events + reader.end_upload() == events_of(upload)
  }
}

test "a lock that was entered twice is held once" {
  expect read_whole_dump("thread 1 running;holds b;holds a;holds b").threads[0].holds == ["a", "b"]
}

test "a dump with no end is cut short" {
  expect event_summaries("dump a;thread 1 idle;") == ["a cut at 1"]
  expect event_summaries("dump a;thread 1 idle;dump b;end;") == ["a cut at 1", "b has 0"]
  expect event_summaries("dump a;thread 1 idle;end") == ["a has 1"]
  expect event_summaries("") == []
}

test "half a line isn't read" {
  expect read_upload("dump\nthread 1 blocked\nwaits db")[0].threads[0].waits_for is none
  expect event_summaries("dump a;thread 1 idle;thread 2 idle wor") == ["a cut at 1"]
  expect event_summaries("dump a;end;dump b") == ["a has 0", "line 3 unfinished"]
}

test "half a stack isn't grouped with a whole one" {
  report = read_upload("dump\nthread 1 idle\nat poll\nthread 2 idle\nat poll\n")[0]
  expect report.groups.map(group => group.stack)
    == [Stack { frames: ["poll"] }, Stack { frames: ["poll"], is_cut_off: true }]
}

test "a bad line cuts its dump short, and reading goes on at the next dump" {
  (line, problem, kept) = each(
    ("thraed 2 idle", "unknown_keyword", 1),
    ("thread 1 idle", "repeated_id", 0),
    ("main", "second_main", 0),
    ("waits b", "second_wait", 0),
  )

  expect event_summaries(
    "dump a;thread 1 blocked;main;waits a;{line};junk;thread 3 idle;end;dump b;end;"
  ) == ["a cut at {kept}", "line 5 {problem}", "b has 0"]
}

test "when two lines clash, the dump is cut just before the thread that has the first" {
  earlier = "dump;thread 1 blocked;holds a;waits a;at f;thread 2 idle;at f;"
  rest = each(
    "thread 3 idle;at f;thread 4 idle;thread 3 idle;",
    "thread 3 idle;main;thread 4 idle;main;",
    "thread 3 blocked;waits b;holds a;waits c;",
  )

  (report, _) = read_damaged_dump(earlier + rest)
  expect report == read_upload(earlier)[0] and report.deadlocks == [[0]]
}

test "NULs that cover the start of a dump don't join it to the one before" {
  damaged = each("at", "#") + " Fo\0\0\0o"
  upload = "dump 1;thread 1 blocked;holds a;waits b;{damaged};thread 2 blocked;holds b;waits a;end;"
    + "dump 2;thread 1 blocked ui;main;waits pool;thread 3 running evictor;holds pool;end;"

  expect event_summaries(upload) == ["1 cut at 1", "line 5 nul_byte", "2 has 2"]
  [:report(report), :bad_line(bad), _] = events_of(upload) else panic("no bad line")
  expect report.groups[0].stack == Stack { is_cut_off: true } and report.deadlocks.is_empty()
  expect bad.message.contains("NUL")
}

test "a line with a NUL doesn't clash with an earlier one" {
  start = "dump a;thread 1 idle;thread 2 idle;thread 1 idle x"
  expect event_summaries("{start}\0;end;") == ["a cut at 2", "line 4 nul_byte"]
  expect event_summaries("{start};end;") == ["a cut at 0", "line 4 repeated_id"]
}

test "a line with a NUL is skipped after a bad line, and is half a line if it has no break" {
  expect event_summaries("junk;dump a\0;end;dump b;end;") == ["line 1 unknown_keyword", "b has 0"]
  last = each("end\0", "\0\0", "# \0")
  expect event_summaries("dump a;thread 1 idle;{last}") == ["a cut at 1"]
  expect event_summaries("dump a;end;{last}") == ["a has 0", "line 3 unfinished"]
}

test "a line that's out of place is bad" {
  detail = each("at f", "holds a", "waits a", "main")
  expect event_summaries("dump a;{detail};") == ["a cut at 0", "line 2 outside_thread"]
  expect event_summaries("dump a;end;{each(detail, "end", "thread 1 idle")};")
    == ["a has 0", "line 3 outside_dump"]
}

test "nothing of a cut or damaged upload runs into the next" {
  var reader = Reader()
  _ = reader.push(each("dump a\nthread 1 idle\nat f", "junk\n"))
  _ = reader.end_upload()
  expect reader.push("thread 2 idle\n").map(describe) == ["line 1 outside_dump"]
}
