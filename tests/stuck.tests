import threaddump { Stuck }
import ./helpers { events_of, read_upload }

// The stuck threads of each report. A semicolon stands for a line break, and a bar for the end of
// one dump and the start of another.
fn stuck_in(dumps: Str) -> List<List<Stuck>> {
  read_upload("dump;{dumps}".replace("|", ";end;dump;")).map(report => report.stuck)
}

const spinning = "thread 1 running worker;at spin"

test "a thread is stuck from its second dump unmoved, wherever it's listed" {
  expect stuck_in("{spinning}|thread 2 idle;{spinning}|{spinning};end")
    == [[], [Stuck { thread: 1, dumps: 2 }], [Stuck { thread: 0, dumps: 3 }]]
}

test "any change starts the count again" {
  changed = each(
    "{spinning};at deeper",
    "{spinning};holds a",
    "{spinning};waits a",
    "thread 1 blocked worker;at spin",
    "thread 1 running other;at spin",
    "thread 2 running worker;at spin",
    "",
  )

  expect stuck_in("{spinning}|{changed}|{spinning}|{spinning};end")
    == [[], [], [], [Stuck { thread: 0, dumps: 2 }]]
}

test "a thread that's idle or has no frames isn't stuck" {
  quiet = each("thread 1 idle;at poll", "thread 1 idle;at sleep;holds a", "thread 1 running gc")
  expect stuck_in("{quiet}|{quiet};end") == [[], []]
}

test "an idle thread is stuck if it's on either side of a wait" {
  dump = "thread 1 idle;at sleep;holds a;thread 2 idle;waits a"
  expect stuck_in("{dump}|{dump};end")[1]
    == [Stuck { thread: 0, dumps: 2 }, Stuck { thread: 1, dumps: 2 }]
}

test "in a dump that's cut short, only the threads that were read whole can be stuck" {
  dump = "{spinning};thread 2 running;at spin"
  expect stuck_in("{dump}|{dump};") == [[], [Stuck { thread: 0, dumps: 2 }]]

  // Both dumps are cut at the same place, which says nothing about the rest of that stack.
  expect stuck_in("{dump};dump;{dump};") == [[], [Stuck { thread: 0, dumps: 2 }]]
}

test "a dump whose first line is bad is skipped, and the next is compared with the last reported" {
  upload = "dump;{spinning};end;dmup;{spinning};at deeper;end;dump;{spinning};end;"
  [:report(_), :bad_line(bad), :report(last)] =
    events_of(upload) else panic("the second dump should be skipped")
  expect bad.number == 5 and last.stuck == [Stuck { thread: 0, dumps: 2 }]
}
