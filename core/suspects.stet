// Knows the threads of earlier reports that may be likely owners, by all of their ids. A report
// shortens those, so it can't tell which thread of a later dump is the same one.

import sha256 { sha256 }
import ./blockers { Blocker }
import ./continuity { id_seen, shows_whole }
import ./counts { one_more }
import ./dump { Dump }
import ./reported { Reported, last_of, snapshot_of }

// One long id may be carried through many small dumps, which mustn't each copy it or read it. So
// it's shared, and is only looked up in a dump that has its digest.
type Id { text: Frozen<Text>, digest: [u8; 32] }
  claim @digest == sha256(@text.value)

// Each is given by how many dumps ago it was seen, and its position in that report.
pub type Suspects { ids: Map<(Int, Size), Id> = Map() }

pub fn Suspects.new() -> Suspects {
  claim result.are_from([])

  Suspects {}
}

pub fn Suspects.has(self, dumps_ago: Int, thread: Size) -> Bool { @ids.has((dumps_ago, thread)) }

// Each has the id that it was seen with, in one of these reports.
pub spec fn Suspects.are_from(self, earlier: [Reported]) -> Bool {
  every key, id in @ids { id_seen(earlier, key.0, key.1) == id.text.value }
}

pub spec fn Suspects.cover(self, found: [Blocker]) -> Bool {
  every blocker in found {
    if blocker.likely_owner is some(owner) { @has(owner.dumps_ago, owner.thread) }
  }
}

// They are those of the last report, and the threads that hold a lock in it, but for any that the
// latest dump shows whole.
pub spec fn Suspects.follow_from(self, was: Suspects, seen: [Reported], latest: Dump) -> Bool {
  (every at, thread in last_of(seen).dump.threads {
    if thread.holds.size > 0 {
      @has(1, at) == not shows_whole(snapshot_of(latest), id_seen(seen, 1, at))
    }
  })
    and every key, _ in was.ids {
      @ids.has((key.0 + 1, key.1))
        == not shows_whole(snapshot_of(latest), id_seen(seen, key.0 + 1, key.1))
    }
}

// Returns the suspects for the next dump.
pub fn Suspects.after(
  self,
  seen: ProofOnly<List<Reported>>,
  previous: Dump,
  dump: Dump,
) -> Suspects {
  proved require last_of(seen).dump == snapshot_of(previous)
  proved require @are_from(seen[..max(seen.size - 1, 0)])
  claim result.are_from(seen) and result.follow_from(self, seen, dump)

  var ids = @carried(seen, previous)
  whole = whole_ids(dump)
  digests = Set.of(whole.keys().map(id => sha256(id)))
  prove every id in whole { digests.has(sha256(id)) }
  prove every key, id in ids {
    (digests.has(id.digest) and whole.has(id.text.value))
      == shows_whole(snapshot_of(dump), id_seen(seen, key.0, key.1))
  }

  spec before = ids
  ids.retain((_, id) => not (digests.has(id.digest) and whole.has(id.text.value)))
  prove every key, _ in before {
    ids.has(key) == not shows_whole(snapshot_of(dump), id_seen(seen, key.0, key.1))
  }

  Suspects { ids }
}

// Returns these as of one dump later, with the threads that held a lock in that dump.
fn Suspects.carried(self, seen: ProofOnly<List<Reported>>, previous: Dump) -> Map<(Int, Size), Id> {
  proved require last_of(seen).dump == snapshot_of(previous)
  proved require @are_from(seen[..max(seen.size - 1, 0)])
  claim Suspects { ids: result }.are_from(seen)
  claim every key, _ in @ids { result.has((key.0 + 1, key.1)) }
  claim every at, thread in previous.threads { thread.holds.size == 0 or result.has((1, at)) }

  var ids = Map<(Int, Size), Id>()
  for (dumps_ago, thread), id in @ids { ids[(one_more(dumps_ago), thread)] = id }
  for at, thread in previous.threads {
    if thread.holds.is_empty() { continue }
    ids[(1, at)] = Id { text: Frozen.of(thread.id), digest: sha256(thread.id) }
  }

  ids
}

// Returns just those that these blockers name, so that they don't pile up from dump to dump.
pub fn Suspects.named_by(take self, found: [Blocker]) -> Suspects {
  named = Set.of(
    found.filter_map(blocker => blocker.likely_owner.map(owner => (owner.dumps_ago, owner.thread)))
  )
  @ids.retain((key, _) => named.has(key))
  self
}

fn whole_ids(dump: Dump) -> Set<Str> {
  claim every id: Text { result.has(id) == shows_whole(snapshot_of(dump), id) }

  var ids = Set<Str>()
  for at, thread in dump.threads {
    if not dump.stack_of(at).is_cut_off { ids.add(thread.id) }
  }

  ids
}
