// What the library finds in one dump.

import json { Json }
import ./dump { Dump, Group, Thread, is_grouping }
import ./locks { Wait }

// Each thread that a report mentions is a position in its `threads`.
pub type Report {
  pub readonly label: Text,
  pub readonly is_cut_short: Bool,
  pub readonly threads: List<Thread>,
  pub readonly groups: List<Group>,
  pub readonly waits: List<Wait>,
}
  // allow(slow-guard): Reports are written as JSON, and never read back.
  claim is_grouping(@groups, @threads)
  // allow(slow-guard): They are never read back.
  claim locks.are_waits(@threads, @waits)

pub Report is Json

pub fn analyze(label: Str, is_cut_short: Bool, dump: Dump) -> Report {
  claim result.threads == dump.threads and result.groups == dump.groups

  waits = locks.find_waits(dump.threads)
  Report { label, is_cut_short, threads: dump.threads, groups: dump.groups, waits }
}
