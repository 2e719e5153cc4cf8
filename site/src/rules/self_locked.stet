// Finds the keys that are locked behind themselves, in README.md's three cases.
//
// 1. It's on a *ring*: it's behind a lock that it fits, or behind one whose key is, and so on.
// 2. It could be reached if just its own locks were picked.
// 3. It's in a *knot*: some keys that keep one another out of reach even if every other lock is
//    picked, and that wouldn't if there were one fewer.
import ./actions { Action }
import ./exploring { Exploration, explore }
import ./nesting { Id }
import ./obstacles { locks_before }
import ./route { route }
import ./thing { Thing }
import ./walking { ways_through }
import ./world { World, player }

// For each such key, the locks that getting it means unlocking. The first of them takes that key.
pub type SelfLocked = Map<Id, List<Id>>

pub fn find_self_locked(explored: Exploration) -> SelfLocked {
  world = explored.played.now
  keys = Set.of(world.locks().filter_map(lock => world.key_of(lock)))
  missing = keys.map(key => key).filter(key => not explored.has_reached(key))
  barred_by = unavoidable_locks(world, missing)
  suspects = missing.filter(key => world.at(key).is_portable() and not world.contains(key, player))

  var found = SelfLocked()
  for key in suspects {
    var tried = Set<Id>()
    found[key] = ring_of_locks(world, barred_by, key, key, edit tried)
      else (locks_with_its_own_picked(explored, key) else continue)
  }

  start = explored.played.start
  stuck = stuck_keys(start, suspects, found)
  add_knots(edit found, start, stuck.behind_locks)

  // If some keys would be out of reach even with no locks, darkness may be hiding a knot of them.
  if not stuck.even_without_locks.is_empty() {
    lit = with_a_glowing_player(start)
    add_knots(edit found, lit, stuck_keys(lit, suspects, found).behind_locks)
  }

  found
}

// The locks in front of each key, apart from doors that there's a way round.
fn unavoidable_locks(world: World, keys: [Id]) -> Map<Id, List<Id>> {
  var barred_by = Map.of(keys, key => (key, locks_before(world, key)))
  for needed in keys {
    without_it = ways_through(world, door => door.lid != :locked or door.key != needed)
    for key in keys.filter(it => without_it.has(world.room_of(it))) {
      barred_by[key].retain(lock => world.at(lock).kind != :door or world.key_of(lock) != needed)
    }
  }

  barred_by
}

// Case 1. Follows the locks in front of a thing to their keys, and those to the locks in front of
// them, until it comes to one that needs `key`. This works even in a room that has no door yet.
fn ring_of_locks(
  world: World,
  barred_by: Map<Id, List<Id>>,
  key: Id,
  wanted: Id,
  edit tried: Set<Id>,
) -> List<Id>? {
  for lock in try barred_by.get(wanted) {
    if tried.has(lock) { continue }
    tried.add(lock)

    needed = world.key_of(lock) else continue
    if needed == key { return [lock] }
    if ring_of_locks(world, barred_by, key, needed, edit tried) is some(locks) {
      return locks + [lock]
    }
  }

  none
}

// Case 2. A key's own locks can keep it out of reach without being in front of it, by shutting away
// the only lamp or a back door. This picks them, and lists the locks on the way to it, if there's
// then a way.
fn locks_with_its_own_picked(explored: Exploration, key: Id) -> List<Id>? {
  world = explored.played.now
  own_locks = world.locks().filter(lock => world.key_of(lock) == key)
  if not own_locks.any(lock => explored.has_reached(lock)) { return none }

  // It has to be from the start, since a lock that the player began on may be lost in the dark.
  picked = with_locks_picked(explored.played.start, own_locks)
  toured = explore(picked, until: [key])
  errands = toured.errands[..(try toured.finds.get(key)).errands_run]
  opened = locks_opened(world, errands.map(errand => errand.action))

  // A route is slow to find, and can only leave some of these out. It needs at least one.
  if opened.size == 1 {
    opened
  } else {
    locks_opened(world, (try route(picked, toured, key)).steps)
  }
}

fn locks_opened(world: World, steps: [Action]) -> List<Id> {
  steps.filter_map(step => if step is :open(id) and world.is_locked(id) { id } else { none })
}

// Keys that are out of reach with every lock picked but their own.
data Stuck { behind_locks: List<Id> = [], even_without_locks: List<Id> = [] }

// The suspects that would still be stuck if those that have been found were mended.
fn stuck_keys(world: World, suspects: [Id], found: SelfLocked) -> Stuck {
  keys = still_out_of_reach(world, suspects.filter(key => not found.has(key)))
  if keys.is_empty() { return Stuck {} }
  with_no_locks = explore(with_locks_picked(world, world.locks()))
  Stuck {
    behind_locks: keys.filter(key => with_no_locks.has_reached(key)),
    even_without_locks: keys.filter(key => not with_no_locks.has_reached(key)),
  }
}

// Case 3. Adds knots among these keys, until mending all that's been found would leave none.
fn add_knots(edit found: SelfLocked, world: World, keys: [Id]) {
  // Most are a single key, and these are the quickest to find.
  for key in keys {
    if not still_out_of_reach(world, [key]).is_empty() { add_knot(edit found, world, [key]) }
  }

  // Keys are tried one more at a time, and a knot is taken out as soon as it's complete. So there
  // are few to search among.
  var loose = List<Id>()
  for key in reverse still_out_of_reach(world, keys.filter(it => not found.has(it))) {
    loose.insert(0, key)
    knot = smallest_knot(world, loose) else continue
    add_knot(edit found, world, knot)
    loose.retain(it => not knot.has(it))
  }
}

fn add_knot(edit found: SelfLocked, world: World, knot: [Id]) {
  rest = with_other_locks_picked(world, knot)
  locks = rest.locks()
  explored = if locks.size > 1 { explore(rest) } else { none }
  for key in knot {
    on_the_way = if explored is some(it) { locks_with_its_own_picked(it, key) } else { none }
    found[key] = on_the_way else locks.sorted_by(lock => world.key_of(lock) != key)
  }
}

fn smallest_knot(world: World, keys: [Id]) -> List<Id>? {
  var knot = still_out_of_reach(world, keys)
  for key in keys {
    if not knot.has(key) { continue }
    smaller = still_out_of_reach(world, knot.filter(other => other != key))
    if not smaller.is_empty() { knot = smaller }
  }

  if knot.is_empty() { none } else { knot }
}

// As many of the keys as can't be reached, even if every lock but theirs is picked.
fn still_out_of_reach(world: World, keys: [Id]) -> List<Id> {
  if keys.is_empty() { return [] }
  explored = explore(with_other_locks_picked(world, keys), until: keys)
  left = keys.filter(key => not explored.has_reached(key))

  // Having a key is less than having its lock picked, if that lock has been lost in the dark.
  if left.size == keys.size { left } else { still_out_of_reach(world, left) }
}

fn with_other_locks_picked(world: World, keys: [Id]) -> World {
  others = world.locks().filter(lock => not keys.any(key => world.key_of(lock) == key))
  with_locks_picked(world, others)
}

fn with_locks_picked(world: World, locks: [Id]) -> World {
  var picked = copy world
  for lock in locks {
    picked.replace(lock, Thing { ..world.at(lock), lid: :closed })
  }

  picked
}

// This is as good as light everywhere. Light only matters where the player is, and nothing can come
// between them and their own glow, or take it from them.
fn with_a_glowing_player(world: World) -> World {
  var lit = copy world
  lit.replace(player, Thing { ..world.at(player), is_glowing: true })
  lit
}
