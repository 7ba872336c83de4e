// Names the likely owner of a lock in a cut dump. A semicolon stands for a line break.

import threaddump { LikelyOwner }
import ./helpers { events_of, read_series, reports_among }

const waiter = "thread 1 blocked ui;main;waits pool"
const evictor = "thread 3 running evictor"
const dump_a = "{waiter};{evictor};holds pool;end"
const dump_b = waiter

// Sums up each likely owner in any of the reports, which are numbered from 1.
fn likely_owners(dumps: [Text]) -> List<Text> {
  reports = read_series(dumps)
  var lines = List<Text>()
  for at, report in reports {
    for blocker in report.blockers {
      :unknown_owner = blocker.cause else {
        expect blocker.likely_owner is none
        continue
      }

      if blocker.likely_owner is some(owner) and blocker.lock is some(lock) {
        seen = reports[at - owner.dumps_ago].threads[owner.thread]
        expect owner.id == seen.id and owner.name == seen.name
        lines.push("{at + 1}: {lock} by #{owner.id}, {owner.dumps_ago} ago")
      }
    }
  }

  lines
}

test "a lock's only holder in the previous dump is its likely owner, and isn't blamed" {
  expect likely_owners([dump_a, dump_b]) == ["2: pool by #3, 1 ago"]
  blocker = read_series([dump_a, dump_b])[1].blockers[0]
  expect blocker.trend == :unsure and blocker.dumps == 1 and blocker.threads.is_empty()
}

test "a blocker that continues keeps its likely owner, seen one more dump ago" {
  dumps = [dump_a, dump_b, dump_b]
  expect likely_owners(dumps) == ["2: pool by #3, 1 ago", "3: pool by #3, 2 ago"]
  blocker = read_series(dumps)[2].blockers[0]
  expect blocker.trend == :lasting and blocker.dumps == 2
}

test "nobody need have been waiting for the lock" {
  expect likely_owners([dump_a.replace("waits pool;", ""), dump_b]) == ["2: pool by #3, 1 ago"]
}

test "the likely owner may be cut off before its hold" {
  expect likely_owners([dump_a, "{waiter};{evictor}"]) == ["2: pool by #3, 1 ago"]
}

test "the likely owner is the latest holder, even if that was cut off" {
  taken = "{waiter};thread 2 running;holds pool"
  expect likely_owners([dump_a, taken, dump_b]) == ["3: pool by #2, 1 ago"]
}

test "there is none in a first dump, or after a dump with several holders" {
  both = dump_a.replace("end", "thread 4 running;holds pool;end")
  expect likely_owners([dump_b, both, dump_b]) == []
}

test "there is none in or after a whole dump with no holder" {
  expect likely_owners([dump_a, "{waiter};end", dump_b]) == []
  expect likely_owners([dump_a, dump_b, "{waiter};end", dump_b]) == ["2: pool by #3, 1 ago"]
}

test "a likely owner is forgotten in a dump that lacks its blocker" {
  expect likely_owners([dump_a, "", dump_b]) == []
  expect likely_owners([dump_a, dump_b, "", dump_b]) == ["2: pool by #3, 1 ago"]
}

test "several holders have no likely owner" {
  expect likely_owners([dump_a, "{waiter};holds pool;{evictor};holds pool"]) == []
}

test "a thread that lists a lock twice is still its only holder" {
  twice = dump_a.replace("holds pool", "holds pool;holds pool")
  expect likely_owners([twice, dump_b]) == ["2: pool by #3, 1 ago"]
}

test "each blocker keeps its own likely owner when their order changes" {
  first = "thread 2 running;holds db;{dump_a}"
  other = "thread 4 blocked;waits db"
  expect likely_owners([first, "{waiter};{other}", "{other};{waiter}"])
    == ["2: pool by #3, 1 ago", "2: db by #2, 1 ago", "3: db by #2, 2 ago", "3: pool by #3, 2 ago"]
}

test "a likely owner has the name that it was seen with" {
  report = read_series([dump_a, "{waiter};thread 3 running renamed"])[1]
  expect report.blockers[0].likely_owner?.name == "evictor"
}

test "an id or a name is shortened only if it has over 200 characters" {
  full = each("x", "é", "🧵").repeat(200)
  dumps: List<Text> = ["thread 1 idle;thread {full}1 running {full};holds pool;end", dump_b, dump_b]
  expect read_series(dumps)[2].blockers[0].likely_owner
    == LikelyOwner { dumps_ago: 2, thread: 1, id: "{full}…", name: full }
}

const dump_c = "{waiter};thread 3 idle evictor;thread 9 idle"

test "a thread that the cut dump shows whole isn't a likely owner, and isn't passed on" {
  expect likely_owners([dump_a, dump_c, dump_b]) == []
  expect likely_owners([dump_a, dump_b, dump_c, dump_b]) == ["2: pool by #3, 1 ago"]
  expect likely_owners([dump_a, "{evictor};{waiter}"]) == []
}

test "a thread that waits for the lock is its likely owner only if it's cut off" {
  waiting = "{waiter};thread 3 blocked evictor;waits pool"
  expect likely_owners([dump_a, "{waiting};thread 9 idle"]) == []
  expect likely_owners([dump_a, waiting]) == ["2: pool by #3, 1 ago"]
}

test "a thread that's shown whole is known by all of its id, and not by its name" {
  long = "x".repeat(each(1, 199, 200, 300))
  between = List<Text>.filled(each(0, 1, 2), dump_b)
  earlier: List<Text> = ["thread {long}1 running evictor;holds pool;end"] + between
  for id in ["{long}1", "{long}2", "{long}…", long] {
    reports = read_series(earlier + ["thread {id} idle renamed;{waiter}"])
    expect (reports[earlier.size].blockers[0].likely_owner is none) == (id == "{long}1")
  }
}

// How many dumps ago each blocker's likely owner was seen, for one upload.
fn ages_in(upload: Str) -> List<Int?> {
  reports = reports_among(events_of(upload))
  reports.flat_map(report => report.blockers.map(blocker => blocker.likely_owner?.dumps_ago))
}

test "a dump may be cut short by the next, a bad line, a clash or half a line" {
  ending = each("dump;", "junk;", "{evictor};holds pool;{evictor};end;", "{evictor};holds pool")
  expect ages_in("dump;{dump_a};dump;{waiter};{ending}") == [none, 1]
}

test "a holder that a clash puts in doubt is never a likely owner" {
  expect ages_in("dump;{waiter};{evictor};holds pool;{evictor};end;dump;{waiter};") == [none, none]
}
