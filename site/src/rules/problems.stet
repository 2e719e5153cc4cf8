// The mistakes in a world that leave something out of reach for good.
import ./exploring { Exploration, explore }
import ./nesting { Id }
import ./obstacles { locks_before, obstacle }
import ./route { route }
import ./thing { Thing }
import ./world { World, player }

pub type Problem =
  // Getting the key means unlocking all of `locks`, and the first of them needs that very key.
  | key_behind_itself(key: Id, locks: List<Id>)
  | no_key(lock: Id)
  | fixed_key(key: Id, lock: Id)
  | no_way_in(room: Id)
  | no_light(room: Id)

// The thing to look at in order to mend it.
pub fn Problem.subject(self) -> Id {
  match self {
    :key_behind_itself(id, _) | :no_key(id) | :fixed_key(id, _) | :no_way_in(id) | :no_light(id) =>
      id
  }
}

// Only causes are listed. A chest whose key is in an unlit room isn't a second problem.
pub fn find_problems(explored: Exploration) -> List<Problem> {
  world = explored.played.now
  var found = Set<Problem>()
  for lock in world.ids.filter(id => world.is_locked(id)) {
    if lock_problem(explored, lock) is some(problem) { found.add(problem) }
  }

  for id in world.ids {
    match obstacle(explored, id) {
      some(:no_way_in(room)) => found.add(:no_way_in(room))
      some(:no_light(room)) => found.add(:no_light(room))
      else => {}
    }
  }

  found.map(problem => problem)
}

fn lock_problem(explored: Exploration, lock: Id) -> Problem? {
  world = explored.played.now
  key = world.key_of(lock) else return :no_key(lock)
  if world.is_in_hand(key) { return none }
  if not world.at(key).is_portable() or world.contains(key, player) { return :fixed_key(key, lock) }

  // The player began in or on the key, and lost it in the dark on climbing out.
  if explored.has_reached(key) { return :no_light(world.room_of(key)) }

  var tried = Set<Id>()
  locks = ring_of_locks(world, key, key, edit tried) else try ring_by_picking_locks(world, key)
  :key_behind_itself(key, locks)
}

// Follows the locks in front of a thing to their keys, and those to the locks in front of them,
// until it comes to one that needs `key`. This works even in a room that has no door yet.
fn ring_of_locks(world: World, key: Id, wanted: Id, edit tried: Set<Id>) -> List<Id>? {
  for lock in locks_before(world, wanted) {
    if tried.has(lock) { continue }
    tried.add(lock)

    needed = world.key_of(lock) else continue
    if needed == key { return [lock] }
    if ring_of_locks(world, key, needed, edit tried) is some(locks) { return locks + [lock] }
  }

  none
}

// A ring can also run through the only lamp, or a back door. So pretend that the key's own locks
// have been picked. If it can be reached then, they were what kept it out of reach.
fn ring_by_picking_locks(world: World, key: Id) -> List<Id>? {
  own_locks = world.ids.filter(id => world.is_locked(id) and world.key_of(id) == key)
  var picked = copy world
  for lock in own_locks {
    picked.revise(lock, Thing { ..world.at(lock), lid: :closed })
  }

  way = try route(picked, explore(picked), key)
  way.steps.filter_map(step => if step is :open(id) and world.is_locked(id) { id } else { none })
}
