// Finding a way from room to room.
import ./actions { other_side }
import ./nesting { Id }
import ./playthrough { Playthrough }
import ./thing { Thing }
import ./world { World, player }

// For each room that can be got to from the player's, the doors on a shortest way there. The
// nearest rooms come first.
pub fn ways(world: World, ignores_lids: Bool = false) -> Map<Id, List<Id>> {
  ways_through(world, door => ignores_lids or not door.is_shut())
}

// The same, by just the doors that pass a test.
pub fn ways_through(world: World, is_passable: fn(Thing) -> Bool) -> Map<Id, List<Id>> {
  exits = exits_by_room(world, is_passable)
  var found = Map<Id, List<Id>>(), waiting = Deque<Id>()
  found[world.room_of(player)] = []
  waiting.push_back(world.room_of(player))

  while waiting.pop_front() is some(room) {
    for (door, next) in (exits.get(room) else continue) {
      if found.has(next) { continue }
      found[next] = found[room] + [door]
      waiting.push_back(next)
    }
  }

  found
}

// Each room's doors, with the rooms that they lead to.
fn exits_by_room(world: World, is_passable: fn(Thing) -> Bool) -> Map<Id, List<(Id, Id)>> {
  var exits = Map<Id, List<(Id, Id)>>()
  for door, thing in world.things {
    if thing.kind != :door or not is_passable(thing) { continue }
    near = world.room_of(door)
    far = other_side(world, door, near) else continue
    exits.get_or_insert(near, []).push((door, far))
    exits.get_or_insert(far, []).push((door, near))
  }

  exits
}

// Walks through doors that are already open. Returns false if they don't lead to the room.
pub fn walk_to(edit played: Playthrough, room: Id) -> Bool {
  claim identical(played.start, old played.start)

  if played.now.room_of(player) == room { return true }
  all_ways = ways(played.now)
  for door in (all_ways.get(room) else return false) {
    if not played.attempt(:go_through(door)) { return false }
  }

  true
}
