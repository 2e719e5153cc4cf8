// The mistakes in a world that leave something out of reach for good.
import ./exploring { Exploration }
import ./nesting { Id }
import ./obstacles { obstacle }
import ./self_locked { SelfLocked, find_self_locked }
import ./world { player }

pub type Problem =
  // Getting the key means unlocking all of `locks`, and the first of them needs that very key.
  | key_behind_itself(key: Id, locks: List<Id>)
  | no_key(lock: Id)
  // The key is fixed, or the player is in or on it.
  | uncarriable_key(key: Id, lock: Id)
  | no_way_in(room: Id)
  | no_light(room: Id)

// Only causes are listed. A chest whose key is in an unlit room isn't a second problem.
pub fn find_problems(explored: Exploration) -> List<Problem> {
  world = explored.played.now
  self_locked = find_self_locked(explored)
  var found = Set<Problem>()
  for lock in world.locks() {
    if lock_problem(explored, self_locked, lock) is some(problem) { found.add(problem) }
  }

  for id in world.ids {
    match obstacle(explored, id) {
      some(:no_way_in(room)) => found.add(:no_way_in(room))
      some(:no_light(room)) => found.add(:no_light(room))
      else => {}
    }
  }

  found.map(problem => problem)
}

fn lock_problem(explored: Exploration, self_locked: SelfLocked, lock: Id) -> Problem? {
  world = explored.played.now
  key = world.key_of(lock) else return :no_key(lock)
  if world.is_in_hand(key) { return none }
  if not world.at(key).is_portable() or world.contains(key, player) {
    return :uncarriable_key(key, lock)
  }

  // The player began in or on the key, and lost it in the dark on climbing out.
  if explored.has_reached(key) { return :no_light(world.room_of(key)) }
  :key_behind_itself(key, try self_locked.get(key))
}
