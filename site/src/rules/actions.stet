// What the player can do, when they can do it, and what it changes.
import json { Json }
import ./nesting { Id, Place, Relation }
import ./senses { can_carry, can_touch, enclosure, is_barrier }
import ./thing { Lid, Thing }
import ./world { World, inside, player }

part proofs/actions

pub type Action =
  | open(Id)
  | close(Id)
  | unlock(Id, key: Id)
  | lock(Id, key: Id)
  | lift(Id)
  | pick_up(Id)
  | drop(Id)
  | climb_out(Id)
  | go_through(Id)
  | put_away(Id, to: Place)
  | climb_in(Place)
  | switch_on(Id)
  | switch_off(Id)

pub Action is Json

// The thing that it's done to.
pub fn Action.subject(self) -> Id {
  match self {
    :open(id) | :close(id) | :unlock(id, _) | :lock(id, _) | :lift(id) => id
    :pick_up(id) | :drop(id) | :climb_out(id) | :go_through(id) | :put_away(id, _) => id
    :switch_on(id) | :switch_off(id) => id
    :climb_in(place) => place.holder
  }
}

pub fn is_possible(world: World, action: Action) -> Bool {
  thing = world.things.get(action.subject()) else return false
  is_suited = match action {
    :open(_) => thing.lid == :closed
    :close(_) => thing.lid == :open
    :unlock(id, key) => thing.lid == :locked and has_key(world, id, key)
    :lock(id, key) => thing.lid == :closed and has_key(world, id, key)
    :lift(id) => not thing.is_lifted and can_get_under(world, id)
    :pick_up(id) => not world.is_in_hand(id) and can_carry(world, id)
    :drop(id) => can_let_go(world, id)
    :put_away(id, to) => can_let_go(world, id) and can_put(world, id, to)
    :climb_in(place) =>
      thing.is_climbable and not world.contains(player, place.holder) and is_on_offer(world, place)
    :switch_on(id) => thing.is_unlit() and not confines_the_player(world, id)
    :switch_off(id) =>
      thing.is_switchable() and thing.is_glowing and not confines_the_player(world, id)
    :climb_out(id) => can_climb_out(world, id)
    :go_through(id) => not thing.is_shut() and destination(world, id) is not none
  }

  is_suited and can_touch(world, action.subject())
}

// A key that's carried, and could be taken in hand, works from where it is.
fn has_key(world: World, lock: Id, key: Id) -> Bool {
  world.key_of(lock) == key
    and (world.is_in_hand(key) or (world.contains(player, key) and can_carry(world, key)))
}

fn can_let_go(world: World, id: Id) -> Bool { world.is_in_hand(id) and world.at(id).is_portable() }

fn can_put(world: World, id: Id, to: Place) -> Bool {
  is_on_offer(world, to)
    and to.holder != id
    and not world.contains(id, to.holder)
    and not (to.relation == :under and world.contains(player, to.holder))
}

// Whether the player can get at a place that takes things, other than the one where they are.
fn is_on_offer(world: World, place: Place) -> Bool {
  holder = world.things.get(place.holder) else return false
  holder.takes(place.relation)
    and not (place.relation == :inside and holder.is_shut())
    and world.place_of(player) != place
    and can_touch(world, place.holder)
    and not confines_the_player(world, place.holder)
}

// Whether the player, who can touch a thing, is shut in it or covered by it.
fn confines_the_player(world: World, id: Id) -> Bool {
  enclosure(world, player, :touch)?.holder == id
}

fn can_get_under(world: World, id: Id) -> Bool {
  world.holds_any(Place { holder: id, relation: :under })
    and enclosure(world, player, :touch) != inside(id)
}

fn can_climb_out(world: World, id: Id) -> Bool {
  world.place_of(player) is some(place)
    and place.holder == id
    and not is_barrier(world, place, :touch)
}

// Where a door would take the player, who has to be standing in one of its rooms.
fn destination(world: World, door: Id) -> Id? {
  other_side(world, door, (try world.place_of(player)).holder)
}

pub fn other_side(world: World, door: Id, room: Id) -> Id? {
  far = try world.far_side(door)
  near = (try world.place_of(door)).holder
  if near == far { none } else if room == near { far } else if room == far { near } else { none }
}

// All that the player could do with one thing now.
pub fn options(world: World, id: Id) -> List<Action> {
  var actions: List<Action> = [:go_through(id), :open(id), :close(id)]
  if world.key_of(id) is some(key) { actions.append([:unlock(id, key), :lock(id, key)]) }
  actions.append([:lift(id), :pick_up(id), :drop(id), :climb_out(id)])
  actions.append(sides(id).map(place => Action.climb_in(place)))
  actions.append([:switch_on(id), :switch_off(id)])
  if can_let_go(world, id) {
    actions.append(world.ids.flat_map(holder => sides(holder)).map(to => Action.put_away(id, to)))
  }

  actions.filter(action => is_possible(world, action))
}

fn sides(holder: Id) -> List<Place> { Relation.all.map(relation => Place { holder, relation }) }

pub fn perform(edit world: World, action: Action) {
  proved require is_possible(world, action)
  claim every id: Id { world.has(id) == (old world).has(id) }
  claim every id: Id { world.key_of(id) == (old world).key_of(id) }
  claim every id: Id {
    world.is_in_hand(id) == is_in_hand_after(action, id, (old world).is_in_hand(id))
  }

  claim every id: Id {
    world.is_locked(id) == is_locked_after(action, id, (old world).is_locked(id))
  }

  // Turning a lock moves nothing, not even the key.
  claim if action is :unlock(_, _) | :lock(_, _) { identical(world.nesting, old world.nesting) }

  // A put or a climb moves one thing. All else keeps its holder, so what that holds goes with it.
  claim if stowing(action) is some((moved, to)) {
    every id: Id {
      world.place_of(id) == if id == moved { to } else { (old world).place_of(id) }
    }
  }

  match action {
    :open(id) => set_lid(edit world, id, :open)
    :close(id) | :unlock(id, _) => set_lid(edit world, id, :closed)
    :lock(id, _) => set_lid(edit world, id, :locked)
    :lift(id) => set_lifted(edit world, id, true)
    :pick_up(id) => pick_up(edit world, id)
    :drop(id) => relocate(edit world, id, place_of(world, player))
    :climb_out(id) => relocate(edit world, player, place_of(world, id))
    :go_through(id) =>
      relocate(edit world, player, inside(destination(world, id) else panic("it's possible")))
    :put_away(id, to) => {
      relocate(edit world, id, to)
      if to.relation == :under { set_lifted(edit world, to.holder, false) }
    }
    :climb_in(place) => {
      relocate(edit world, player, place)
      if place.relation == :under { set_lifted(edit world, place.holder, true) }
    }
    :switch_on(id) => world.replace(id, Thing { ..world.at(id), is_glowing: true })
    :switch_off(id) => world.replace(id, Thing { ..world.at(id), is_glowing: false })
  }
}

fn set_lid(edit world: World, id: Id, lid: Lid) { world.replace(id, Thing { ..world.at(id), lid }) }

fn set_lifted(edit world: World, id: Id, is_lifted: Bool) {
  world.replace(id, Thing { ..world.at(id), is_lifted })
}

// What was under a thing is left behind, in plain view.
fn pick_up(edit world: World, id: Id) {
  require world.has(id) and not world.is_in_hand(id)
  claim identical(world.things, old world.things)
  claim every other: Id {
    world.is_in_hand(other) == (other == id or (old world).is_in_hand(other))
  }

  place = place_of(world, id)
  covered = world.contents(Place { holder: id, relation: :under })
  relocate(edit world, id, inside(player))
  for other in covered { relocate(edit world, other, place) }
}

fn place_of(world: World, id: Id) -> Place {
  world.place_of(id) else panic("only a room has no place")
}

fn relocate(edit world: World, id: Id, to: Place) {
  world.move(id, to) catch _ { panic("a possible action only makes moves that fit") }
}
