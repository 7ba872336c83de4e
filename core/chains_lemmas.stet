// What follows once every thread has a place.

part of chains

// Every thread of any cycle is in one of the cycles that were found.
pub proof fn no_cycle_is_missed(next: [Size?], chains: Chains, cycle: [Size]) {
  require is_cycle(next, cycle)
  require are_places(next, chains.cycles, chains.places)
  require every found in chains.cycles { is_cycle(next, found) }
  claim any found in chains.cycles {
    every thread in cycle { found.has(thread) }
  }

  spec at = first_end(next, chains, cycle, 0)
  if chains.places[cycle[at]].end is :cycle(k) {
    spreads(next, cycle, chains.cycles[k], at, cycle.size - 1)
    stays_in(next, chains.cycles[k], cycle[cycle.size - 1], cycle[0])

    // No wait leads out of the cycle that was found, so it has all that follow the first thread.
    prove every i in 0..cycle.size { chains.cycles[k].has(cycle[i]) }
  }
}

// Distances can't fall all the way around a cycle, so one of its threads is an end.
spec fn first_end(next: [Size?], chains: Chains, cycle: [Size], from: Int) -> Int {
  require is_cycle(next, cycle),
    are_places(next, chains.cycles, chains.places),
    0 <= from < cycle.size
  claim 0 <= result < cycle.size and chains.places[cycle[result]].distance == 0
  decreases chains.places[cycle[from]].distance

  if chains.places[cycle[from]].distance == 0 { return from }
  first_end(next, chains, cycle, if from + 1 == cycle.size { 0 } else { from + 1 })
}

proof fn stays_in(next: [Size?], cycle: [Size], from: Size, to: Size) {
  require is_cycle(next, cycle), cycle.has(from), next[from] == to
  claim cycle.has(to)
}

proof fn spreads(next: [Size?], path: [Size], cycle: [Size], from: Int, to: Int) {
  require is_path(next, path),
    is_cycle(next, cycle),
    0 <= from <= to < path.size,
    cycle.has(path[from])
  claim cycle.has(path[to])
  decreases to

  if from < to { spreads(next, path, cycle, from, to - 1) }
}

proof fn end_is_in_range(next: [Size?], chains: Chains, thread: Int) {
  require are_places(next, chains.cycles, chains.places), 0 <= thread < next.size
  claim is_in_range(next, chains.cycles, chains.places[thread].end)
  decreases chains.places[thread].distance

  if chains.places[thread].distance > 0 and next[thread] is some(to) {
    end_is_in_range(next, chains, to)
  }
}

// A thread's distance is the number of waits that lead to its end.
pub proof fn reaches_its_end(next: [Size?], chains: Chains, thread: Int) {
  require are_places(next, chains.cycles, chains.places), 0 <= thread < next.size

  spec place = chains.places[thread]
  claim is_end(next, chains.cycles, after_waits(next, thread, place.distance), place.end)

  decreases chains.places[thread].distance

  if place.distance > 0 and next[thread] is some(to) { reaches_its_end(next, chains, to) }
}

// All the threads along a chain have the same end.
pub proof fn keeps_its_end(next: [Size?], chains: Chains, thread: Int, steps: Int) {
  require are_places(next, chains.cycles, chains.places), 0 <= thread < next.size
  require are_cycles(next, chains.cycles, chains.places)

  spec reached = after_waits(next, thread, steps)
  claim 0 <= reached < next.size and chains.places[reached].end == chains.places[thread].end

  decreases steps

  if steps > 0 and next[thread] is some(to) { keeps_its_end(next, chains, to, steps - 1) }
}

// With the goal's own wait taken out, the chains that end at it are those that passed through it.
proof fn ends_at_goal(next: [Size?], goal: Size, stopped: [Size?], chains: Chains, thread: Int) {
  require goal < next.size, stopped == next.with_item_at(goal, none), 0 <= thread < next.size
  require are_places(stopped, chains.cycles, chains.places)
  require are_cycles(stopped, chains.cycles, chains.places)
  claim (chains.places[thread].end == :thread(goal)) == leads_to(next, thread, goal)

  if chains.places[thread].end == :thread(goal) {
    passes_goal(next, goal, stopped, chains, thread)
  } else {
    prove every steps: Size { after_waits(next, thread, steps) != goal } by {
      stops_at_goal(next, goal, thread, steps)
      keeps_its_end(stopped, chains, thread, steps)
    }
  }
}

proof fn passes_goal(next: [Size?], goal: Size, stopped: [Size?], chains: Chains, thread: Int) {
  require goal < next.size, stopped == next.with_item_at(goal, none), 0 <= thread < next.size
  require are_places(stopped, chains.cycles, chains.places)
  require chains.places[thread].end == :thread(goal)
  claim after_waits(next, thread, chains.places[thread].distance) == goal
  decreases chains.places[thread].distance

  if chains.places[thread].distance > 0 and stopped[thread] is some(to) {
    passes_goal(next, goal, stopped, chains, to)
  }
}

proof fn stops_at_goal(next: [Size?], goal: Size, thread: Int, steps: Int) {
  require goal < next.size
  claim if after_waits(next, thread, steps) == goal {
    after_waits(next.with_item_at(goal, none), thread, steps) == goal
  }

  decreases steps

  if steps > 0 and next.get(thread) is some(link) and link is some(to) {
    stops_at_goal(next, goal, to, steps - 1)
  }
}
