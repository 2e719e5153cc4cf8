// Sends a thorough player round the world, to find out all that can ever be reached.
//
// Opening something, switching it on, or picking up a key or a light, never puts anything out of
// reach. Putting things away and climbing in bring nothing within reach that those wouldn't. So the
// explorer needs no search. It does whatever helps, room by room, until nothing more does.
//
// A key that works from a bag could be taken out, so the explorer loses nothing by always taking a
// key in hand first. That way it has every key that it can use, and a route can take the key
// itself.
import ./actions { Action }
import ./nesting { Id }
import ./playthrough { Playthrough }
import ./senses { can_touch, has_light, touchable }
import ./thing { Kind }
import ./walking { walk_to, ways }
import ./world { World, player }

// Something to do, and the room to do it in.
pub data Errand { room: Id, action: Action }

// Where a thing first came within reach, and how many errands had been run by then.
pub data Find { room: Id, errands_run: Size }

pub type Exploration {
  pub readonly played: Playthrough,
  pub readonly errands: List<Errand> = [],
  pub readonly finds: Map<Id, Find> = Map(),
}

pub fn Exploration.has_reached(self, id: Id) -> Bool { @finds.has(id) }

// With `until`, it goes no further once it has reached all of those things.
pub fn explore(world: World, until: [Id]? = none) -> Exploration {
  var explorer = Exploration { played: Playthrough(world) }
  var finished_rooms = Set<Id>(), exhausted_rooms = Set<Id>()
  loop {
    // A new key or light may be of use in a room that still has a lock, or was dark.
    if explorer.search_here() { finished_rooms = copy exhausted_rooms }
    if until is some(wanted) and wanted.all(id => explorer.has_reached(id)) { break }
    if explorer.climb_out() { continue }

    finished_rooms.add(explorer.room())
    if is_exhausted(explorer.played.now) { exhausted_rooms.add(explorer.room()) }
    next = ways(explorer.played.now).keys().first_where(room => not finished_rooms.has(room))
    if not walk_to(edit explorer.played, next else break) { break }
  }

  explorer
}

fn is_exhausted(world: World) -> Bool {
  has_light(world) and not touchable(world).any(id => world.is_locked(id))
}

fn Exploration.room(self) -> Id { @played.now.room_of(player) }

// Does all that helps in this room. Returns true if anything was picked up.
fn Exploration.search_here(edit self) -> Bool {
  var has_gained = false
  loop {
    in_reach = touchable(@played.now)
    walls: List<Id> = if can_touch(@played.now, @room()) { [@room()] } else { [] }
    for id in in_reach + walls {
      _ = @finds.get_or_insert(id, Find { room: @room(), errands_run: @errands.size })
    }

    // This order makes a route read naturally. In the dark, climbing out has to wait, since the
    // player would lose hold of what they were in.
    if has_light(@played.now) and @climb_out() { continue }

    // A lamp is switched on as soon as it's carried, so that it's found as early as a lit one.
    if @switch_on_all(in_reach.filter(id => @played.now.contains(player, id))) { continue }
    if @open_all(in_reach, :object) { continue }
    if @pick_up_something(in_reach) {
      has_gained = true
    } else if not @switch_on_all(in_reach) and not @open_all(in_reach, :door) {
      return has_gained
    }
  }
}

fn Exploration.open_all(edit self, ids: [Id], kind: Kind) -> Bool {
  run_before = @errands.size
  for id in ids {
    if @played.now.at(id).kind != kind { continue }
    if @played.now.key_of(id) is some(key) and @played.now.is_in_hand(key) {
      _ = @run(:unlock(id, key))
    }

    _ = @run(:open(id))
    _ = @run(:lift(id))
  }

  @errands.size > run_before
}

fn Exploration.switch_on_all(edit self, ids: [Id]) -> Bool {
  run_before = @errands.size
  for id in ids { _ = @run(:switch_on(id)) }
  @errands.size > run_before
}

// A light is only carried off in its case if it can't be picked up by itself.
fn Exploration.pick_up_something(edit self, ids: [Id]) -> Bool {
  world = @played.now
  var lights = List<Id>(), keys = List<Id>()
  for id, thing in world.things {
    if (thing.is_glowing and thing.kind != :room) or thing.is_unlit() { lights.push(id) }
    if thing.lid == :locked and thing.key is some(key) { keys.push(key) }
  }

  loose = ids.filter(id => keys.has(id) or lights.has(id))
  cases = ids.filter(id => lights.any(light => world.contains(id, light)))
  for id in loose + cases {
    if @run(:pick_up(id)) { return true }
  }

  false
}

fn Exploration.climb_out(edit self) -> Bool {
  holder = (@played.now.place_of(player) else return false).holder
  @run(:climb_out(holder))
}

fn Exploration.run(edit self, action: Action) -> Bool {
  if not @played.attempt(action) { return false }
  @errands.push(Errand { room: @room(), action })
  true
}
