// Walks waits to their ends. In `next`, each thread has the thread that it waits for, if any.

part chains_lemmas

// A chain ends at a thread that has no next, or in the cycle at this position.
pub type End = thread(Size) | cycle(Size)

// The distance counts the waits between a thread and the end of its chain.
pub data Place { end: End, distance: Size }

// There is a place for each thread.
pub data Chains { cycles: List<List<Size>>, places: List<Place> }

pub spec fn is_closed(next: [Size?]) -> Bool {
  every link in next {
    if link is some(to) { to < next.size }
  }
}

pub spec fn is_path(next: [Size?], path: [Size]) -> Bool {
  (every thread in path { thread < next.size })
    and every i in 1..path.size { next[path[i - 1]] == path[i] }
}

// Where this many waits lead from a thread. If its chain is shorter, this is the chain's last
// thread.
pub spec fn after_waits(next: [Size?], thread: Int, steps: Int) -> Int {
  decreases steps

  if steps > 0 and next.get(thread) is some(link) and link is some(to) {
    after_waits(next, to, steps - 1)
  } else {
    thread
  }
}

pub spec fn leads_to(next: [Size?], thread: Int, goal: Int) -> Bool {
  any steps: Size { after_waits(next, thread, steps) == goal }
}

// The threads are in order, with no repeats, and all are below the limit.
pub spec fn is_rising(threads: [Size], limit: Int) -> Bool {
  every i in 0..threads.size {
    threads[i] < limit and every j in 0..i { threads[j] < threads[i] }
  }
}

pub spec fn is_cycle(next: [Size?], cycle: [Size]) -> Bool {
  cycle.size > 0 and is_path(next, cycle) and next[cycle[cycle.size - 1]] == cycle[0]
}

// The path begins at `start`, and goes on until there's no next thread or it would repeat one.
pub spec fn is_whole_chain(next: [Size?], start: Int, path: [Size]) -> Bool {
  path.size > 0
    and path[0] == start
    and is_path(next, path)
    and if next[path[path.size - 1]] is some(to) { path.has(to) } else { true }
}

// The thread is itself the end that its place names.
pub spec fn is_end(next: [Size?], cycles: [List<Size>], thread: Int, end: End) -> Bool {
  match end {
    :thread(last) => last == thread and next.get(thread) is some(link) and link is none
    :cycle(at) => at < cycles.size and cycles[at].has(thread)
  }
}

pub spec fn is_in_range(next: [Size?], cycles: [List<Size>], end: End) -> Bool {
  match end {
    :thread(last) => last < next.size
    :cycle(at) => at < cycles.size
  }
}

pub spec fn is_behind(place: Place, ahead: Place) -> Bool {
  place.end == ahead.end and place.distance == ahead.distance + 1
}

pub spec fn are_places(next: [Size?], cycles: [List<Size>], places: [Place]) -> Bool {
  places.size == next.size and every thread, place in places {
    if place.distance == 0 {
      is_end(next, cycles, thread, place.end)
    } else {
      next[thread] is some(to) and to < places.size and is_behind(place, places[to])
    }
  }
}

pub spec fn has_no_repeats(threads: [Size]) -> Bool {
  every i in 0..threads.size {
    every j in 0..i { threads[j] != threads[i] }
  }
}

// Each thread of a cycle ends at that cycle, so no two of the cycles share a thread.
pub spec fn are_cycles(next: [Size?], cycles: [List<Size>], places: [Place]) -> Bool {
  every at, cycle in cycles {
    is_cycle(next, cycle) and has_no_repeats(cycle) and every thread in cycle {
      thread < places.size and places[thread].end is :cycle(k) and k == at
    }
  }
}

spec fn are_cycles_so_far(next: [Size?], cycles: [List<Size>], places: [Place?]) -> Bool {
  every at, cycle in cycles {
    is_cycle(next, cycle) and has_no_repeats(cycle) and every thread in cycle {
      thread < places.size and places[thread] is some(place) and place.end is :cycle(k) and k == at
    }
  }
}

// This is `are_places`, while some threads have no place yet.
spec fn are_places_so_far(next: [Size?], cycles: [List<Size>], places: [Place?]) -> Bool {
  places.size == next.size and every thread, known in places {
    if known is some(place) {
      if place.distance == 0 {
        is_end(next, cycles, thread, place.end)
      } else {
        next[thread] is some(to)
          and to < places.size
          and places[to] is some(ahead)
          and is_behind(place, ahead)
      }
    }
  }
}

// No distance is as large as the number of threads that have places.
spec fn are_near(places: [Place?]) -> Bool {
  every known in places {
    if known is some(place) { place.distance < places.count(each => each is not none) }
  }
}

// The path's last thread has a place, or else the thread that it waits for does.
spec fn has_placed_end(next: [Size?], path: [Size], places: [Place?]) -> Bool {
  last = path.last() else return false
  last < places.size
    and last < next.size
    and (places[last] is not none
      or (next[last] is some(to) and to < places.size and places[to] is not none))
}

// Visits each thread once, and doesn't recurse, since a chain may be as long as the dump.
pub fn find(next: [Size?]) -> Chains {
  proved require is_closed(next)
  claim never panics
  claim are_cycles(next, result.cycles, result.places)
  claim are_places(next, result.cycles, result.places)
  claim every place in result.places { is_in_range(next, result.cycles, place.end) }

  var cycles = List<List<Size>>(), places = List<Place?>.filled(next.size, none)
  var is_visited = List.filled(next.size, false)
  for start in 0..next.size {
    // Each walk places all that it visits, so a visited thread with no place is on the current
    // path.
    invariant every thread in 0..next.size { is_visited[thread] == (places[thread] is not none) }
    invariant every thread in 0..start { is_visited[thread] }

    // A place never changes once it's given, so each cycle keeps its own threads.
    invariant are_cycles_so_far(next, cycles, places) and are_near(places)

    if is_visited[start] { continue }
    path = walk(next, start, edit is_visited)
    place_end(next, path, edit cycles, edit places)
    place_the_rest(next, path, cycles, edit places)
  }

  chains = Chains {
    cycles,
    places: places.map(place => place else panic("every thread was visited")),
  }

  prove every thread in 0..next.size {
    is_in_range(next, chains.cycles, chains.places[thread].end)
  } by {
    end_is_in_range(next, chains, thread)
  }

  chains
}

pub fn chain_from(next: [Size?], start: Size) -> List<Size> {
  proved require is_closed(next) and start < next.size
  claim is_whole_chain(next, start, result) and has_no_repeats(result)

  var is_visited = List.filled(next.size, false)
  walk(next, start, edit is_visited)
}

// Returns the other threads whose chains pass through `goal`.
pub fn leading_to(next: [Size?], goal: Size) -> List<Size> {
  proved require is_closed(next) and goal < next.size
  claim every thread in 0..next.size {
    result.has(thread) == (thread != goal and leads_to(next, thread, goal))
  }

  claim is_rising(result, next.size)

  // Without the goal's own wait, those chains end at it.
  var stopped = copy next
  stopped[goal] = none

  chains = find(stopped)
  prove every thread in 0..next.size {
    (chains.places[thread].end == :thread(goal)) == leads_to(next, thread, goal)
  } by {
    ends_at_goal(next, goal, stopped, chains, thread)
  }

  var threads = List<Size>()
  for thread, place in chains.places {
    invariant is_rising(threads, thread)

    if place.end == :thread(goal) and thread != goal { threads.push(thread) }
  }

  threads
}

// Returns the threads from `start` on, up to the chain's end or a thread that was visited before.
fn walk(next: [Size?], start: Size, edit is_visited: [Bool]) -> List<Size> {
  require start < next.size, is_visited.size == next.size, not is_visited[start]
  proved require is_closed(next)
  claim result.size > 0 and result[0] == start and is_path(next, result) and has_no_repeats(result)
  claim if next[result[result.size - 1]] is some(to) { is_visited[to] }
  claim every thread in result { not (old is_visited)[thread] }
  claim every thread in 0..next.size {
    is_visited[thread] == ((old is_visited)[thread] or result.has(thread))
  }

  var path: List<Size> = [start], last = start
  is_visited[start] = true
  while next[last] is some(to) and not is_visited[to] {
    invariant path.size > 0
      and path[0] == start
      and is_path(next, path)
      and last == path[path.size - 1]
    decreases is_visited.count(visited => not visited)

    is_visited[to] = true
    path.push(to)
    last = to
  }

  path
}

// If the path reached a new end, places the threads of that end.
fn place_end(next: [Size?], path: [Size], edit cycles: List<List<Size>>, edit places: [Place?]) {
  proved require path.size > 0 and is_path(next, path) and has_no_repeats(path)
  proved require are_places_so_far(next, cycles, places)
  proved require are_cycles_so_far(next, cycles, places)
  proved require are_near(places) and every thread in path { places[thread] is none }
  proved require if next[path[path.size - 1]] is some(to) {
    to < next.size and (path.has(to) or places[to] is not none)
  }

  claim are_near(places) and has_placed_end(next, path, places)
  claim are_places_so_far(next, cycles, places)
  claim are_cycles_so_far(next, cycles, places)
  claim every thread in 0..next.size { path.has(thread) or places[thread] == (old places)[thread] }

  last = path[path.size - 1]
  to = next[last] else {
    places[last] = Place { end: :thread(last), distance: 0 }
    return
  }

  cycle_start = path.find(to) else return
  cycle = path[cycle_start..]
  for at, thread in cycle {
    invariant every other in 0..next.size {
      if cycle[..at].has(other) {
        places[other] is some(place)
          and place.distance == 0
          and place.end is :cycle(k)
          and k == cycles.size
      } else {
        places[other] == (old places)[other]
      }
    }

    places[thread] = Place { end: :cycle(cycles.size), distance: 0 }
  }

  cycles.push(copy cycle)
}

// Places the path's other threads, each one step behind the thread that it waits for.
fn place_the_rest(next: [Size?], path: [Size], cycles: [List<Size>], edit places: [Place?]) {
  proved require is_closed(next) and is_path(next, path) and are_places_so_far(next, cycles, places)
  proved require are_near(places) and has_placed_end(next, path, places)
  claim never panics
  claim are_places_so_far(next, cycles, places) and are_near(places)
  claim every thread in 0..next.size {
    (places[thread] is not none) == (path.has(thread) or (old places)[thread] is not none)
  }

  claim every thread, known in old places { known is none or places[thread] == known }

  for thread in reverse path {
    invariant are_near(places) and has_placed_end(next, path, places)

    if places[thread] is not none { continue }
    to = next[thread] else panic("a thread with no next was placed as an end")
    ahead = places[to] else panic("threads are placed from the end backward")
    distance = Size.of(ahead.distance + 1) else panic("a chain is no longer than its dump")
    places[thread] = Place { end: ahead.end, distance }
  }
}
