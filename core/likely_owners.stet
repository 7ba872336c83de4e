// Names the likely owner of each lock whose owner a cut dump has lost. The rule is
// `LikelyOwners.after`: it's the thread that was last seen holding the lock alone, unless the cut
// dump shows that thread whole.

part likely_owners_lemmas

import sha256 { sha256 }
import ./blockers { Blocker, LikelyOwner }
import ./continuity { shows_whole }
import ./counts { one_more }
import ./dump { Dump, Thread }
import ./locks
import ./reported { Reported, last_of, snapshot_of }

// Where a thread was seen as a lock's only holder.
data Sighting {
  dumps_ago: Int,  // This is 1 for the previous report.
  thread: Size,    // This is a position in that report's threads.
}

// The thread that was seen there. One with a long id may be kept through many small dumps, which
// mustn't each copy that id or read it. So it's shared, and has a digest to look for first.
type Suspect { shown_id: Text, shown_name: Text, id: Text, digest: [u8; 32] }
  claim @digest == sha256(@id)

// The likely owners of one report. A thread is kept once, however many of its locks are waited for.
pub type LikelyOwners {
  sightings: List<Sighting?> = [],  // This has an entry for each blocker, or else is empty.
  suspects: Map<Sighting, Frozen<Suspect>> = Map(),  // A thread that was ruled out isn't here.
}

pub fn LikelyOwners.new() -> LikelyOwners {
  claim result.are_left_by([])

  LikelyOwners {}
}

// Returns the likely owners of the next report, whose blockers already say which they continue.
pub fn LikelyOwners.after(
  self,
  seen: ProofOnly<List<Reported>>,
  previous: Dump,
  dump: Dump,
  is_cut_short: Bool,
  blockers: [Blocker],
) -> LikelyOwners {
  proved require @are_left_by(seen) and last_of(seen).dump == snapshot_of(previous)
  proved require every blocker in blockers {
    continuity.is_link(last_of(seen), snapshot_of(dump), blocker, blocker.continues)
  }

  claim result.are_from(seen)
  claim every at, blocker in blockers {
    continuity.is_rightly_named(seen, snapshot_of(dump), is_cut_short, blocker, result.get(at))
  }

  if not is_cut_short or blockers.all(blocker => blocker.cause != :unknown_owner) {
    return LikelyOwners {}
  }

  // These are of every lock, since nobody need have been waiting for it then.
  holders = locks.find_holders(previous.threads)
  sightings = blockers.map(blocker => @last_sighting(holders, blocker))

  var suspects = @suspects_at(seen, previous, sightings)
  rule_out_shown_whole(edit suspects, dump)
  next = LikelyOwners { sightings, suspects }
  prove every at, blocker in blockers {
    continuity.is_rightly_named(seen, snapshot_of(dump), true, blocker, next.get(at))
  } by {
    if blocker.lock is some(lock) {
      locks.only_holder_is_listed_alone(previous.threads, holders, lock)
    }
  }

  next
}

// Returns the same report's blockers, each with its likely owner.
pub fn LikelyOwners.added_to(self, found: [Blocker]) -> List<Blocker> {
  claim result.size == found.size
    and every at, blocker in result { blocker == Blocker { ..found[at], likely_owner: @get(at) } }

  List.filled_by(found.size, at => Blocker { ..found[at], likely_owner: @get(at) })
}

// For an unknown owner, this is its lock's only holder in the previous dump, or else the likely
// owner of the blocker that it continues.
fn LikelyOwners.last_sighting(self, holders: Map<Text, List<Size>>, blocker: Blocker) -> Sighting? {
  if blocker.cause != :unknown_owner { return none }
  if holders.get(try blocker.lock) is some([thread]) { return Sighting { dumps_ago: 1, thread } }

  was = try @sighting_for(try blocker.continues)
  Sighting { ..was, dumps_ago: one_more(was.dumps_ago) }
}

// Returns the thread of each sighting, which is either in the previous dump or among these.
fn LikelyOwners.suspects_at(
  self,
  seen: ProofOnly<List<Reported>>,
  previous: Dump,
  sightings: [Sighting?],
) -> Map<Sighting, Frozen<Suspect>> {
  proved require @are_left_by(seen) and last_of(seen).dump == snapshot_of(previous)
  proved require every each in sightings {
    if each is some(sighting) { @knows(previous, sighting) }
  }

  claim every sighting, suspect in result { @is_suspect(seen, sighting, suspect) }
  claim every each in sightings {
    if each is some(sighting) { result.has(sighting) }
  }

  var suspects = Map<Sighting, Frozen<Suspect>>()
  for each in sightings {
    sighting = each else continue
    if suspects.has(sighting) { continue }
    suspects[sighting] = if sighting.dumps_ago == 1 {
      Frozen.of(suspect_of(previous.threads[sighting.thread]))
    } else {
      @suspects[Sighting { ..sighting, dumps_ago: sighting.dumps_ago - 1 }]
    }
  }

  suspects
}

// A thread that the dump shows whole has all of its locks listed there, so it isn't a lost owner.
// This goes by the whole id, since two ids may be shortened alike.
fn rule_out_shown_whole(edit suspects: Map<Sighting, Frozen<Suspect>>, dump: Dump) {
  claim every sighting, suspect in suspects { (old suspects).get(sighting) == suspect }
  claim every sighting, suspect in old suspects {
    suspects.has(sighting) == not shows_whole(snapshot_of(dump), suspect.id)
  }

  ids = ids_shown_whole(dump)
  digests = Set.of(ids.keys().map(id => sha256(id)))
  prove every id in ids { digests.has(sha256(id)) }
  suspects.retain((_, suspect) => not (digests.has(suspect.digest) and ids.has(suspect.id)))
}

fn ids_shown_whole(dump: Dump) -> Set<Str> {
  claim every id: Text { result.has(id) == shows_whole(snapshot_of(dump), id) }

  var ids = Set<Str>()
  for at, thread in dump.threads {
    if not dump.stack_of(at).is_cut_off { ids.add(thread.id) }
  }

  ids
}

// Returns the likely owner for the blocker at this position.
fn LikelyOwners.get(self, blocker: Size) -> LikelyOwner? {
  sighting = try @sighting_for(blocker)
  suspect = @suspects[sighting]
  LikelyOwner {
    dumps_ago: sighting.dumps_ago,
    thread: sighting.thread,
    id: suspect.shown_id,
    name: suspect.shown_name,
  }
}

// This is none unless the blocker at this position has a likely owner.
fn LikelyOwners.sighting_for(self, blocker: Size) -> Sighting? {
  some(some(sighting)) = @sightings.get(blocker) else return none
  if @suspects.has(sighting) { sighting } else { none }
}

fn suspect_of(thread: Thread) -> Suspect {
  Suspect {
    shown_id: shorten(thread.id),
    shown_name: shorten(thread.name),
    id: thread.id,
    digest: sha256(thread.id),
  }
}

// A likely owner is repeated for each of its locks and in each cut dump that follows, so a very
// long id or name would make the reports far larger than the upload. triage's print.go
// shortens its other names to the same limit.
fn shorten(text: Str) -> Text {
  claim continuity.is_shortened(result, text)

  start = text.first_chars(200)
  if start.size < text.size { start + "…" } else { text }
}
