// Finding a way from room to room.
import ./actions { other_side }
import ./nesting { Id }
import ./playthrough { Playthrough }
import ./world { World, player }

// For each room that can be got to from the player's, the doors on a shortest way there. The
// nearest rooms come first.
pub fn ways(world: World, ignores_lids: Bool = false) -> Map<Id, List<Id>> {
  doors = world.all_of(:door).filter(door => ignores_lids or not world.at(door).is_shut())
  var found = Map<Id, List<Id>>(), waiting = Deque<Id>()
  found[world.room_of(player)] = []
  waiting.push_back(world.room_of(player))

  while waiting.pop_front() is some(room) {
    for door in doors {
      next = other_side(world, door, room) else continue
      if found.has(next) { continue }
      found[next] = found[room] + [door]
      waiting.push_back(next)
    }
  }

  found
}

// Walks through doors that are already open. Returns false if they don't lead to the room.
pub fn walk_to(edit played: Playthrough, room: Id) -> Bool {
  claim identical(played.start, old played.start)

  if played.now.room_of(player) == room { return true }
  all_ways = ways(played.now)
  for door in (all_ways.get(room) else return false) {
    if not played.attempt(:go_through(door)) { return false }
  }

  true
}
