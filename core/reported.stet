// Earlier reports, as the proofs remember them. The rules in stillness.stet and continuity.stet are
// stated in these terms.

import ./blockers { Blocker }
import ./dump { Dump, Group, Stack, Thread }

// One dump, as its report shows it.
pub spec data Snapshot { threads: List<Thread>, groups: List<Group> }

pub spec fn Snapshot.stack(self, thread: Thread) -> Stack? { (try @groups.get(thread.group)).stack }

pub spec fn snapshot_of(dump: Dump) -> Snapshot {
  Snapshot { threads: dump.threads, groups: dump.groups }
}

// What a later report is compared with.
pub spec data Reported { dump: Snapshot, is_cut_short: Bool, blockers: List<Blocker> }

// Before the first report nothing is known, just as after a dump that was cut at its start.
pub spec fn last_of(earlier: [Reported]) -> Reported {
  earlier.last()
    else Reported { dump: Snapshot { threads: [], groups: [] }, is_cut_short: true, blockers: [] }
}
