// How the likely owners that are kept relate to the reports that have been made.

part of likely_owners

// The suspect is the thread that one of these reports has at this sighting.
spec fn was_at(seen: [Reported], sighting: Sighting, suspect: Suspect) -> Bool {
  1 <= sighting.dumps_ago <= seen.size
    and seen[seen.size - sighting.dumps_ago].dump.threads.get(sighting.thread) is some(thread)
    and suspect.id == thread.id
    and continuity.is_shortened(suspect.shown_id, thread.id)
    and continuity.is_shortened(suspect.shown_name, thread.name)
}

// They are for the report that comes after these.
pub spec fn LikelyOwners.are_from(self, seen: [Reported]) -> Bool {
  every sighting, suspect in @suspects { was_at(seen, sighting, suspect) }
}

// They are just those of the last of these reports, and the others bear them out.
pub spec fn LikelyOwners.are_left_by(self, seen: [Reported]) -> Bool {
  earlier = seen[..max(seen.size - 1, 0)]
  @are_from(earlier) and every at, blocker in last_of(seen).blockers {
    Size.of(at) is some(position)
      and blocker.likely_owner == @get(position)
      and continuity.was_seen(earlier, blocker.lock, blocker.likely_owner)
  }
}

spec fn one_dump_earlier(sighting: Sighting) -> Sighting {
  Sighting { ..sighting, dumps_ago: max(sighting.dumps_ago - 1, 0) }
}

// The sighting is of a thread in the previous dump, or of one of these suspects.
spec fn LikelyOwners.knows(self, previous: Dump, sighting: Sighting) -> Bool {
  if sighting.dumps_ago == 1 { return sighting.thread < previous.threads.size }
  sighting.dumps_ago > 1 and @suspects.has(one_dump_earlier(sighting))
}

// The suspect was at the sighting, and is kept as it is if it's one of these.
spec fn LikelyOwners.is_suspect(
  self,
  seen: [Reported],
  sighting: Sighting,
  suspect: Frozen<Suspect>,
) -> Bool {
  was_at(seen, sighting, suspect)
    and (sighting.dumps_ago == 1 or @suspects.get(one_dump_earlier(sighting)) == suspect)
}
