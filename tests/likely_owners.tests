// Names the likely owner of a lock in a cut dump. A semicolon stands for a line break.

import threaddump { LikelyOwner }
import ./helpers { events_of, read_series, reports_among }

const waiter = "thread 1 blocked ui;main;waits pool"
const evictor = "thread 3 running evictor"

// The first of these dumps is whole. The second stops before the evictor, and the third after
// showing all of it, without the pool.
const evictor_holds = "{waiter};{evictor};holds pool;end"
const evictor_lost = waiter
const evictor_let_go = "{waiter};thread 3 idle evictor;thread 9 idle"

// Sums up each likely owner in any of the reports, which are numbered from 1.
fn likely_owners(dumps: [Text]) -> List<Text> {
  reports = read_series(dumps)
  var lines = List<Text>()
  for at, report in reports {
    for blocker in report.blockers {
      :unknown_owner = blocker.cause else {
        expect blocker.likely_owner is none
        continue
      }

      if blocker.likely_owner is some(owner) and blocker.lock is some(lock) {
        seen = reports[at - owner.dumps_ago].threads[owner.thread]
        expect owner.id == seen.id and owner.name == seen.name
        lines.push("{at + 1}: {lock} by #{owner.id}, {owner.dumps_ago} ago")
      }
    }
  }

  lines
}

test "a lock's only holder in the previous dump is its likely owner, and isn't blamed" {
  expect likely_owners([evictor_holds, evictor_lost]) == ["2: pool by #3, 1 ago"]
  blocker = read_series([evictor_holds, evictor_lost])[1].blockers[0]
  expect blocker.trend == :unsure and blocker.dumps == 1 and blocker.threads.is_empty()
}

test "a blocker that continues keeps its likely owner, seen one more dump ago" {
  dumps = [evictor_holds, evictor_lost, evictor_lost]
  expect likely_owners(dumps) == ["2: pool by #3, 1 ago", "3: pool by #3, 2 ago"]
  blocker = read_series(dumps)[2].blockers[0]
  expect blocker.trend == :lasting and blocker.dumps == 2
}

test "nobody need have been waiting for the lock" {
  expect likely_owners([evictor_holds.replace("waits pool;", ""), evictor_lost])
    == ["2: pool by #3, 1 ago"]
}

test "the likely owner may be cut off before its hold" {
  expect likely_owners([evictor_holds, "{waiter};{evictor}"]) == ["2: pool by #3, 1 ago"]
}

test "the likely owner is the latest holder, even if that was cut off" {
  taken = "{waiter};thread 2 running;holds pool"
  expect likely_owners([evictor_holds, taken, evictor_lost]) == ["3: pool by #2, 1 ago"]
}

test "there is none in a first dump, or after a dump with several holders" {
  both = evictor_holds.replace("end", "thread 4 running;holds pool;end")
  expect likely_owners([evictor_lost, both, evictor_lost]) == []
}

test "there is none in or after a whole dump with no holder" {
  expect likely_owners([evictor_holds, "{waiter};end", evictor_lost]) == []
  expect likely_owners([evictor_holds, evictor_lost, "{waiter};end", evictor_lost])
    == ["2: pool by #3, 1 ago"]
}

test "a likely owner is forgotten in a dump that lacks its blocker" {
  expect likely_owners([evictor_holds, "", evictor_lost]) == []
  expect likely_owners([evictor_holds, evictor_lost, "", evictor_lost]) == ["2: pool by #3, 1 ago"]
}

test "several holders have no likely owner" {
  expect likely_owners([evictor_holds, "{waiter};holds pool;{evictor};holds pool"]) == []
}

test "a thread that lists a lock twice is still its only holder" {
  twice = evictor_holds.replace("holds pool", "holds pool;holds pool")
  expect likely_owners([twice, evictor_lost]) == ["2: pool by #3, 1 ago"]
}

test "each blocker keeps its own likely owner when their order changes" {
  first = "thread 2 running;holds db;{evictor_holds}"
  other = "thread 4 blocked;waits db"
  expect likely_owners([first, "{waiter};{other}", "{other};{waiter}"])
    == ["2: pool by #3, 1 ago", "2: db by #2, 1 ago", "3: db by #2, 2 ago", "3: pool by #3, 2 ago"]
}

test "a likely owner has the name that it was seen with" {
  report = read_series([evictor_holds, "{waiter};thread 3 running renamed"])[1]
  expect report.blockers[0].likely_owner?.name == "evictor"
}

test "an id or a name is shortened only if it has over 200 characters" {
  full = each("x", "é", "🧵").repeat(200)
  dumps: List<Text> = [
    "thread 1 idle;thread {full}1 running {full};holds pool;end",
    evictor_lost,
    evictor_lost,
  ]
  expect read_series(dumps)[2].blockers[0].likely_owner
    == LikelyOwner { dumps_ago: 2, thread: 1, id: "{full}…", name: full }
}

test "a thread that the cut dump shows whole isn't a likely owner, and isn't passed on" {
  expect likely_owners([evictor_holds, evictor_let_go, evictor_lost]) == []
  expect likely_owners([evictor_holds, evictor_lost, evictor_let_go, evictor_lost])
    == ["2: pool by #3, 1 ago"]
  expect likely_owners([evictor_holds, "{evictor};{waiter}"]) == []
}

test "a thread that waits for the lock is its likely owner only if it's cut off" {
  waiting = "{waiter};thread 3 blocked evictor;waits pool"
  expect likely_owners([evictor_holds, "{waiting};thread 9 idle"]) == []
  expect likely_owners([evictor_holds, waiting]) == ["2: pool by #3, 1 ago"]
}

test "a thread that's shown whole is known by all of its id, and not by its name" {
  long = "x".repeat(each(1, 199, 200, 300))
  between = List<Text>.filled(each(0, 1, 2), evictor_lost)
  earlier: List<Text> = ["thread {long}1 running evictor;holds pool;end"] + between
  for id in ["{long}1", "{long}2", "{long}…", long] {
    reports = read_series(earlier + ["thread {id} idle renamed;{waiter}"])
    expect (reports[earlier.size].blockers[0].likely_owner is none) == (id == "{long}1")
  }
}

// How many dumps ago each blocker's likely owner was seen, for one upload.
fn ages_in(upload: Str) -> List<Int?> {
  reports = reports_among(events_of(upload))
  reports.flat_map(report => report.blockers.map(blocker => blocker.likely_owner?.dumps_ago))
}

test "a dump may be cut short by the next, a bad line, a clash or half a line" {
  ending = each("dump;", "junk;", "{evictor};holds pool;{evictor};end;", "{evictor};holds pool")
  expect ages_in("dump;{evictor_holds};dump;{waiter};{ending}") == [none, 1]
}

test "a holder that a clash puts in doubt is never a likely owner" {
  expect ages_in("dump;{waiter};{evictor};holds pool;{evictor};end;dump;{waiter};") == [none, none]
}

test "two likely owners with the same index, from different reports, are kept apart" {
  waiters = "thread 1 blocked;waits a;thread 4 blocked;waits b"
  reports = read_series([
    "thread 2 running old;holds a;end",
    "thread 3 running young;holds b;thread 1 blocked;waits a",
    waiters,
    "thread 3 idle young;{waiters}",
  ])

  older = LikelyOwner { dumps_ago: 2, thread: 0, id: "2", name: "old" }
  younger = LikelyOwner { dumps_ago: 1, thread: 0, id: "3", name: "young" }
  expect reports[2].blockers.map(blocker => (copy blocker.lock, copy blocker.likely_owner))
    == [("a", older), ("b", younger)]
  expect reports[3].blockers.map(blocker => (copy blocker.lock, copy blocker.likely_owner))
    == [("a", LikelyOwner { ..older, dumps_ago: 3 }), ("b", none)]
}
