// What the library finds in one dump.

import json { Json }
import ./blockers { Blocker }
import ./chains
import ./continuity { are_followed }
import ./dump { Dump, Group, Thread, is_grouping }
import ./history { History }
import ./locks { Wait }
import ./main_thread { MainThread }
import ./reported { Reported, Snapshot }
import ./stillness { are_stuck }
import ./stuck { Stuck }

// Each thread that a report mentions is a position in its `threads`, except for a likely owner.
pub type Report {
  pub readonly label: Text,
  pub readonly is_cut_short: Bool,
  pub readonly threads: List<Thread>,
  pub readonly groups: List<Group>,
  pub readonly waits: List<Wait>,

  // In each, a thread waits for a lock that the next one holds, and the last waits for the first.
  pub readonly deadlocks: List<List<Size>>,

  // Each waiting thread is held up by one of these. The one that holds up the most comes first.
  pub readonly blockers: List<Blocker>,

  // These are positions in the previous report's blockers, in rising order.
  pub readonly cleared: List<Size>,

  pub readonly main: MainThread?,  // This is none if no thread that was read is marked `main`.
  pub readonly stuck: List<Stuck>,
}
  // allow(slow-guard): Reports are written as JSON, and never read back.
  claim is_grouping(@groups, @threads)
  // allow(slow-guard): They are never read back.
  claim locks.are_waits(@threads, @waits)
  // allow(slow-guard): They are never read back.
  claim every cycle in @deadlocks { locks.is_deadlock(@threads, cycle) }
  // allow(slow-guard): They are never read back.
  claim are_apart(@deadlocks)

pub Report is Json

// No thread is in two of the cycles, or twice in one.
spec fn are_apart(cycles: [List<Size>]) -> Bool {
  every at, cycle in cycles {
    chains.has_no_repeats(cycle) and every earlier in 0..at {
      every thread in cycle { not cycles[earlier].has(thread) }
    }
  }
}

// The chain begins at the main thread, each of its steps is a wait, no thread repeats, and no
// further step is left out.
spec fn is_main_chain(threads: [Thread], chain: [Size]) -> Bool {
  chain.size > 0
    and chain[0] < threads.size
    and threads[chain[0]].is_main
    and chains.has_no_repeats(chain)
    and (every i in 1..chain.size { locks.waits_on(threads, chain[i - 1], chain[i]) })
    and every owner: Size {
      not locks.waits_on(threads, chain[chain.size - 1], owner) or chain.has(owner)
    }
}

// No deadlock is missed, and the blockers and the main thread's chains are exact. This isn't among
// Report's own claims, since a Json type's have to be able to run. The Reader claims it of every
// report that it returns.
pub spec fn covers_every_wait(report: Report) -> Bool {
  opaque
  misses_no_deadlock(report.threads, report.deadlocks)
    and blockers.are_blockers(report.threads, report.groups, report.blockers)
    and blockers.is_worst_first(report.blockers)
    and (every blocker in report.blockers { blockers.blames_only_holders(report.threads, blocker) })
    and if report.main is some(main) {
      is_main_thread(report.threads, report.blockers, main)
    } else {
      report.threads.all(thread => not thread.is_main)
    }
}

spec fn misses_no_deadlock(threads: [Thread], deadlocks: [List<Size>]) -> Bool {
  every cycle: List<Size> {
    not locks.is_deadlock(threads, cycle) or any found in deadlocks {
      every thread in cycle { found.has(thread) }
    }
  }
}

spec fn is_main_thread(threads: [Thread], found: [Blocker], main: MainThread) -> Bool {
  is_main_chain(threads, main.chain)
    and main.thread == main.chain[0]
    and main_thread.are_behind(locks.links(threads), main.thread, main.waiting_behind)
    and if main.blocker is some(at) {
      blockers.is_waiting(threads, main.thread)
        and at < found.size
        and found[at].held_up.has(main.thread)
    } else {
      not blockers.is_waiting(threads, main.thread)
    }
}

pub spec fn as_reported(report: Report) -> Reported {
  dump = Snapshot { threads: report.threads, groups: report.groups }
  Reported { dump, is_cut_short: report.is_cut_short, blockers: report.blockers }
}

// All that the report says about the earlier ones is right.
pub spec fn is_compared(earlier: [Reported], report: Report) -> Bool {
  latest = as_reported(report)
  are_stuck(earlier, latest.dump, report.stuck) and are_followed(earlier, latest, report.cleared)
}

pub fn analyze(label: Str, is_cut_short: Bool, dump: Dump, edit past: History) -> Report {
  claim result.label == label and result.is_cut_short == is_cut_short
  claim result.threads == dump.threads and result.groups == dump.groups
  claim covers_every_wait(result)
  claim is_compared(old past.seen, result)
  claim identical(past.previous, dump) and past.seen == old past.seen + [as_reported(result)]

  waits = locks.find_waits(dump.threads)
  next = locks.link_threads(dump.threads, waits)
  walked = chains.find(next)
  prove every cycle: List<Size> {
    if locks.is_deadlock(dump.threads, cycle) {
      any found in walked.cycles {
        every thread in cycle { found.has(thread) }
      }
    }
  } by {
    chains.no_cycle_is_missed(next, walked, cycle)
  }

  found_blockers = blockers.find(dump, waits, walked)
  compared = past.advance(dump, is_cut_short, waits, found_blockers)
  proof blockers.alike_are_blockers(dump, found_blockers, compared.blockers)
  prove every blocker in compared.blockers {
    blockers.blames_only_holders(dump.threads, blocker)
  } by {
    blockers.nobody_else_is_blamed(dump, blocker)
  }

  main = main_thread.find(dump.threads, next, compared.blockers)
  Report {
    label,
    is_cut_short,
    threads: dump.threads,
    groups: dump.groups,
    waits,
    deadlocks: walked.cycles,
    blockers: compared.blockers,
    cleared: compared.cleared,
    main,
    stuck: compared.stuck,
  }
}
