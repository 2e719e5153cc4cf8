// Finds the keys that are locked behind themselves.
import ./actions { Action }
import ./exploring { Exploration, explore }
import ./nesting { Id }
import ./obstacles { locks_before }
import ./route { route }
import ./thing { Thing }
import ./walking { ways_through }
import ./world { World, player }

// For each such key, the locks that getting it means unlocking. The first of them takes that key.
pub type Rings = Map<Id, List<Id>>

pub fn find_rings(explored: Exploration) -> Rings {
  world = explored.played.now
  keys = Set.of(locks_in(world).filter_map(lock => world.key_of(lock)))
  missing = keys.map(key => key).filter(key => not explored.has_reached(key))
  barred_by = unavoidable_locks(world, missing)
  suspects = missing.filter(key => world.at(key).is_portable() and not world.contains(key, player))

  var rings = Rings()
  for key in suspects {
    var tried = Set<Id>()
    rings[key] = ring_of_locks(world, barred_by, key, key, edit tried)
      else (ring_by_picking_locks(explored, key) else continue)
  }

  // If some keys would be out of reach even with no locks, darkness may be hiding a knot of them.
  start = explored.played.start
  if add_knots(edit rings, start, suspects) {
    _ = add_knots(edit rings, with_light_everywhere(start), suspects)
  }

  rings
}

// The locks in front of each key, apart from doors that there's a way round.
fn unavoidable_locks(world: World, keys: [Id]) -> Map<Id, List<Id>> {
  var barred_by = Map.of(keys, key => (key, locks_before(world, key)))
  for needed in keys {
    without_it = ways_through(world, door => door.lid != :locked or door.key != needed)
    for key in keys.filter(it => without_it.has(world.room_of(it))) {
      barred_by[key].retain(lock => world.at(lock).kind != :door or world.key_of(lock) != needed)
    }
  }

  barred_by
}

// Follows the locks in front of a thing to their keys, and those to the locks in front of them,
// until it comes to one that needs `key`. This works even in a room that has no door yet.
fn ring_of_locks(
  world: World,
  barred_by: Map<Id, List<Id>>,
  key: Id,
  wanted: Id,
  edit tried: Set<Id>,
) -> List<Id>? {
  for lock in try barred_by.get(wanted) {
    if tried.has(lock) { continue }
    tried.add(lock)

    needed = world.key_of(lock) else continue
    if needed == key { return [lock] }
    if ring_of_locks(world, barred_by, key, needed, edit tried) is some(locks) {
      return locks + [lock]
    }
  }

  none
}

// A ring can also run through the only lamp, or a back door. So pretend that the key's own locks
// have been picked. If it can be reached then, they were what kept it out of reach.
fn ring_by_picking_locks(explored: Exploration, key: Id) -> List<Id>? {
  world = explored.played.now
  own_locks = locks_in(world).filter(lock => world.key_of(lock) == key)
  if not own_locks.any(lock => explored.has_reached(lock)) { return none }

  // It has to be from the start, since a lock that the player began on may be lost in the dark.
  picked = with_locks_picked(explored.played.start, own_locks)
  toured = explore(picked, until: [key])
  errands = toured.errands[..(try toured.finds.get(key)).errands_run]
  opened = locks_opened(world, errands.map(errand => errand.action))

  // A route is slow to find, and can only leave some of these out. It needs at least one.
  if opened.size == 1 {
    opened
  } else {
    locks_opened(world, (try route(picked, toured, key)).steps)
  }
}

fn locks_opened(world: World, steps: [Action]) -> List<Id> {
  steps.filter_map(step => if step is :open(id) and world.is_locked(id) { id } else { none })
}

// A *knot* is some keys that keep one another out of reach even if every other lock is picked, and
// that wouldn't if there were one fewer. This finds them until mending all the rings would leave
// none. It returns true if some of the keys would be out of reach even then.
fn add_knots(edit rings: Rings, world: World, keys: [Id]) -> Bool {
  stuck = still_out_of_reach(world, keys.filter(key => not rings.has(key)))
  if stuck.is_empty() { return false }
  with_no_locks = explore(with_locks_picked(world, locks_in(world)))
  locked_away = stuck.filter(key => with_no_locks.has_reached(key))

  // Most are a single key, and these are the quickest to find.
  for key in locked_away {
    if not still_out_of_reach(world, [key]).is_empty() { add_knot(edit rings, world, [key]) }
  }

  // Keys are tried one more at a time, and a knot is taken out as soon as it's complete. So there
  // are few to search among.
  var loose = List<Id>()
  for key in reverse still_out_of_reach(world, locked_away.filter(it => not rings.has(it))) {
    loose.insert(0, key)
    knot = smallest_knot(world, loose) else continue
    add_knot(edit rings, world, knot)
    loose.retain(it => not knot.has(it))
  }

  locked_away.size < stuck.size
}

fn add_knot(edit rings: Rings, world: World, knot: [Id]) {
  rest = with_other_locks_picked(world, knot)
  locks = locks_in(rest)
  explored = if locks.size > 1 { explore(rest) } else { none }
  for key in knot {
    on_the_way = if explored is some(it) { ring_by_picking_locks(it, key) } else { none }
    rings[key] = on_the_way else locks.sorted_by(lock => world.key_of(lock) != key)
  }
}

fn smallest_knot(world: World, keys: [Id]) -> List<Id>? {
  var knot = still_out_of_reach(world, keys)
  for key in keys {
    if not knot.has(key) { continue }
    smaller = still_out_of_reach(world, knot.filter(other => other != key))
    if not smaller.is_empty() { knot = smaller }
  }

  if knot.is_empty() { none } else { knot }
}

// As many of the keys as can't be reached, even if every lock but theirs is picked.
fn still_out_of_reach(world: World, keys: [Id]) -> List<Id> {
  if keys.is_empty() { return [] }
  explored = explore(with_other_locks_picked(world, keys), until: keys)
  left = keys.filter(key => not explored.has_reached(key))

  // Having a key is less than having its lock picked, if that lock has been lost in the dark.
  if left.size == keys.size { left } else { still_out_of_reach(world, left) }
}

fn with_other_locks_picked(world: World, keys: [Id]) -> World {
  others = locks_in(world).filter(lock => not keys.any(key => world.key_of(lock) == key))
  with_locks_picked(world, others)
}

fn with_locks_picked(world: World, locks: [Id]) -> World {
  var picked = copy world
  for lock in locks {
    picked.revise(lock, Thing { ..world.at(lock), lid: :closed })
  }

  picked
}

fn with_light_everywhere(world: World) -> World {
  var lit = copy world
  lit.revise(player, Thing { ..world.at(player), is_glowing: true })
  lit
}

fn locks_in(world: World) -> List<Id> { world.ids.filter(id => world.is_locked(id)) }
