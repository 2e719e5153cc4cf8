// Why a thing can't be sensed now, or can never be reached.
import ./actions { other_side }
import ./exploring { Exploration }
import ./nesting { Id, Place }
import ./senses { Sense, can_see, can_touch, enclosure, is_barrier, is_exposed }
import ./walking { ways }
import ./world { World, player }

pub type Hindrance = elsewhere(room: Id) | shut_in(Place) | shut_away(Place) | darkness

// The first thing in the way of a sense, going out from the player.
pub fn hindrance(world: World, id: Id, sense: Sense) -> Hindrance? {
  if (if sense == :sight { can_see(world, id) } else { can_touch(world, id) }) { return none }
  if is_exposed(world, id, sense) { return :darkness }
  here = world.room_of(player)
  if world.room_of(id) != here and world.far_side(id) != here {
    return :elsewhere(world.room_of(id))
  }

  around_player = try enclosure(world, player, sense)
  around_thing = barriers_around(world, id, sense)
  depth = around_thing.find(around_player) else return :shut_in(around_player)
  :shut_away(around_thing[depth - 1])
}

// The nearest comes first, and the room's walls last.
fn barriers_around(world: World, id: Id, sense: Sense) -> List<Place> {
  var barriers = List<Place>(), inner = id
  while enclosure(world, inner, sense) is some(barrier) {
    barriers.push(barrier)
    inner = barrier.holder
  }

  barriers
}

pub type Obstacle = lock(Id) | no_way_in(room: Id) | no_light(room: Id)

// What stopped the explorer short of a thing, once all that could be opened had been.
pub fn obstacle(explored: Exploration, id: Id) -> Obstacle? {
  if explored.has_reached(id) or id == player { return none }
  world = explored.played.now
  room = world.room_of(id)
  if not ways(world, ignores_lids: true).has(room) { return :no_way_in(room) }

  // A lock that's still shut though its key is in hand was never found, for want of light.
  lock = locks_before(world, id).first() else return :no_light(room)
  is_stuck = explored.has_reached(lock) and not has_key_to(world, lock)
  if is_stuck { :lock(lock) } else { :no_light(world.room_of(lock)) }
}

// The locked things between the player and a thing, in the order that they'd come to them. Its own
// lock is never one of them, since a thing can be touched from either side of that.
pub fn locks_before(world: World, id: Id) -> List<Id> {
  around_player = barriers_around(world, player, :touch)
  around_thing = barriers_around(world, id, :touch).reversed()
  way_out = around_player.filter(barrier => not around_thing.has(barrier))
  way_in = around_thing.filter(barrier => not around_player.has(barrier))
  (lids(way_out) + doors_to(world, world.room_of(id)) + lids(way_in)).filter(
    it => it != id and world.is_locked(it)
  )
}

fn lids(barriers: [Place]) -> List<Id> {
  barriers.filter(barrier => barrier.relation == :inside).map(barrier => barrier.holder)
}

// The doors on a shortest way to a room, after the last room that the player can already walk to.
fn doors_to(world: World, room: Id) -> List<Id> {
  open_ways = ways(world)
  if open_ways.has(room) { return [] }
  all_ways = ways(world, ignores_lids: true)
  doors = all_ways.get(room) else return []
  last_met = doors.find_last_where(
    door => open_ways.keys().any(near => other_side(world, door, near) is not none)
  )
  doors[(last_met else panic("the way begins in the player's room"))..]
}

fn has_key_to(world: World, lock: Id) -> Bool {
  world.key_of(lock) is some(key) and world.is_in_hand(key)
}
