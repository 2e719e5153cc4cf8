// What the player can do, when they can do it, and what it changes.
import json { Json }
import ./nesting { Id, Place, Relation }
import ./senses {
  can_carry, can_touch, enclosure, has_clear_path, is_barrier, is_cut_off, is_within,
  its_own_barrier_is_the_nearest, shut_containers_block_touch, stops, what_is_touched,
}
import ./thing { Lid, Thing }
import ./world { World, inside, player }

pub type Action =
  | open(Id)
  | close(Id)
  | unlock(Id, key: Id)
  | lock(Id, key: Id)
  | lift(Id)
  | pick_up(Id)
  | drop(Id)
  | climb_out(Id)
  | go_through(Id)
  | put_away(Id, to: Place)
  | climb_in(Place)
  | switch_on(Id)
  | switch_off(Id)

pub Action is Json

// The thing that it's done to.
pub fn Action.subject(self) -> Id {
  match self {
    :open(id) | :close(id) | :unlock(id, _) | :lock(id, _) | :lift(id) => id
    :pick_up(id) | :drop(id) | :climb_out(id) | :go_through(id) | :put_away(id, _) => id
    :switch_on(id) | :switch_off(id) => id
    :climb_in(place) => place.holder
  }
}

pub fn is_possible(world: World, action: Action) -> Bool {
  thing = world.things.get(action.subject()) else return false
  is_suited = match action {
    :open(_) => thing.lid == :closed
    :close(_) => thing.lid == :open
    :unlock(id, key) => thing.lid == :locked and has_key(world, id, key)
    :lock(id, key) => thing.lid == :closed and has_key(world, id, key)
    :lift(id) => not thing.is_lifted and can_get_under(world, id)
    :pick_up(id) => not world.is_in_hand(id) and can_carry(world, id)
    :drop(id) => can_let_go(world, id)
    :put_away(id, to) => can_let_go(world, id) and can_put(world, id, to)
    :climb_in(place) =>
      thing.is_climbable and not world.contains(player, place.holder) and is_on_offer(world, place)
    :switch_on(id) => thing.is_unlit() and not confines_the_player(world, id)
    :switch_off(id) =>
      thing.is_switchable() and thing.is_glowing and not confines_the_player(world, id)
    :climb_out(id) => can_climb_out(world, id)
    :go_through(id) => not thing.is_shut() and destination(world, id) is not none
  }

  is_suited and can_touch(world, action.subject())
}

// So a key that's locked in a box, even a glass one, can't be taken until the box has been opened.
pub proof fn nothing_is_done_through_a_shut_lid(world: World, container: Id, action: Action) {
  require world.has(container) and world.at(container).kind == :object
  require world.at(container).lid is :closed | :locked
  require is_cut_off(world, action.subject(), inside(container))
  claim not is_possible(world, action)

  shut_containers_block_touch(world, container, action.subject())
}

// The container itself is on both sides of its lid, but only the lid can be got at from within.
pub proof fn only_the_lid_is_worked_from_inside(world: World, action: Action) {
  spec container = action.subject()

  require world.has(container) and world.at(container).kind == :object
  require world.at(container).lid is :closed | :locked
  require is_within(world, player, inside(container))

  claim if is_possible(world, action) { action is :open(_) | :unlock(_, _) | :lock(_, _) }

  its_own_barrier_is_the_nearest(world, inside(container))
}

// The thing in hand that a key is, or is carried with at any depth.
pub spec fn carrier(world: World, key: Id) -> Id? {
  decreases world.nesting.depth_of(key)
  claim (result is not none) == world.nesting.encloses(player, key)
  claim if result is some(held) {
    world.is_in_hand(held) and (held == key or world.nesting.encloses(held, key))
  }

  place = try world.place_of(key)
  if place.holder == player { key } else { carrier(world, place.holder) }
}

// Where a key works from, in README.md's words. Light doesn't come into it.
pub spec fn is_ready_to_turn(world: World, key: Id) -> Bool {
  is_loose = world.things.get(key) is some(thing) and not thing.is_fixed
  world.is_in_hand(key)
    or (world.nesting.encloses(player, key) and is_loose and has_clear_path(world, key, :touch))
}

pub proof fn when_a_lock_turns(world: World, lock: Id, key: Id) {
  require world.has(lock)

  spec can_turn =
    can_touch(world, lock) and world.key_of(lock) == key and is_ready_to_turn(world, key)
  claim is_possible(world, :unlock(lock, key)) == (world.at(lock).lid == :locked and can_turn)
  claim is_possible(world, :lock(lock, key)) == (world.at(lock).lid == :closed and can_turn)

  if world.has(key) { what_is_touched(world, key) }
}

// So no turn of a key locks it away from the player, or frees one that's locked behind itself.
pub proof fn no_key_turns_from_behind_a_shut_lid(world: World, container: Id, lock: Id, key: Id) {
  require world.has(container) and world.at(container).kind == :object
  require world.at(container).lid is :closed | :locked
  require is_cut_off(world, key, inside(container))
  claim not is_possible(world, :unlock(lock, key)) and not is_possible(world, :lock(lock, key))

  shut_containers_block_touch(world, container, key)
}

// What a put or a climb moves, and where to.
pub spec fn stowing(action: Action) -> (Id, Place)? {
  match action {
    :put_away(id, to) => (id, to)
    :climb_in(to) => (player, to)
    else => none
  }
}

// Nothing is put, and nobody climbs, to the far side of a shut lid, a cover or a wall, even one of
// glass. The one exception is to slip right under a cover, from outside it.
pub proof fn nothing_is_stowed_across_a_barrier(
  world: World,
  action: Action,
  moved: Id,
  to: Place,
  barrier: Place,
) {
  require is_possible(world, action) and stowing(action) == some((moved, to))
  require stops(world, barrier, :touch)

  spec was_behind = is_within(world, player, barrier)
  spec ends_behind = to == barrier or is_within(world, to.holder, barrier)
  claim is_within(world, moved, barrier) == was_behind
  claim ends_behind == was_behind or (to == barrier and to.relation == :under and not was_behind)

  // A player who's shut in a thing, or covered by it, has none of its places on offer.
  claim not (was_behind and to.holder == barrier.holder)

  what_is_touched(world, to.holder)
  if barrier.holder == to.holder and was_behind { its_own_barrier_is_the_nearest(world, barrier) }
}

pub proof fn nothing_is_switched_across_a_barrier(world: World, id: Id, barrier: Place) {
  require is_possible(world, :switch_on(id)) or is_possible(world, :switch_off(id))
  require stops(world, barrier, :touch)
  claim is_within(world, id, barrier) == is_within(world, player, barrier)

  what_is_touched(world, id)
  if barrier.holder == id and is_within(world, player, barrier) {
    its_own_barrier_is_the_nearest(world, barrier)
  }
}

// So that `perform` never has to refuse one.
pub proof fn nothing_is_stowed_in_itself(world: World, action: Action, moved: Id, to: Place) {
  require is_possible(world, action) and stowing(action) == some((moved, to))
  claim world.at(to.holder).kind == :object
  claim to.holder != moved and not world.nesting.encloses(moved, to.holder)
}

// All that the player could do with one thing now.
pub fn options(world: World, id: Id) -> List<Action> {
  var actions: List<Action> = [:go_through(id), :open(id), :close(id)]
  if world.key_of(id) is some(key) { actions.append([:unlock(id, key), :lock(id, key)]) }
  actions.append([:lift(id), :pick_up(id), :drop(id), :climb_out(id)])
  actions.append(sides(id).map(place => Action.climb_in(place)))
  actions.append([:switch_on(id), :switch_off(id)])
  if can_let_go(world, id) {
    actions.append(world.ids.flat_map(holder => sides(holder)).map(to => Action.put_away(id, to)))
  }

  actions.filter(action => is_possible(world, action))
}

fn sides(holder: Id) -> List<Place> { Relation.all.map(relation => Place { holder, relation }) }

// A key that's carried, and could be taken in hand, works from where it is.
fn has_key(world: World, lock: Id, key: Id) -> Bool {
  world.key_of(lock) == key
    and (world.is_in_hand(key) or (world.contains(player, key) and can_carry(world, key)))
}

fn can_let_go(world: World, id: Id) -> Bool { world.is_in_hand(id) and world.at(id).is_portable() }

fn can_put(world: World, id: Id, to: Place) -> Bool {
  is_on_offer(world, to)
    and to.holder != id
    and not world.contains(id, to.holder)
    and not (to.relation == :under and world.contains(player, to.holder))
}

// Whether the player can get at a place that takes things, other than the one where they are.
fn is_on_offer(world: World, place: Place) -> Bool {
  holder = world.things.get(place.holder) else return false
  holder.takes(place.relation)
    and not (place.relation == :inside and holder.is_shut())
    and world.place_of(player) != place
    and can_touch(world, place.holder)
    and not confines_the_player(world, place.holder)
}

// Whether the player, who can touch a thing, is shut in it or covered by it.
fn confines_the_player(world: World, id: Id) -> Bool {
  enclosure(world, player, :touch)?.holder == id
}

fn can_get_under(world: World, id: Id) -> Bool {
  world.holds_any(Place { holder: id, relation: :under })
    and enclosure(world, player, :touch) != inside(id)
}

fn can_climb_out(world: World, id: Id) -> Bool {
  world.place_of(player) is some(place)
    and place.holder == id
    and not is_barrier(world, place, :touch)
}

// Where a door would take the player, who has to be standing in one of its rooms.
fn destination(world: World, door: Id) -> Id? {
  other_side(world, door, (try world.place_of(player)).holder)
}

pub fn other_side(world: World, door: Id, room: Id) -> Id? {
  far = try world.far_side(door)
  near = (try world.place_of(door)).holder
  if near == far { none } else if room == near { far } else if room == far { near } else { none }
}

pub fn perform(edit world: World, action: Action) {
  proved require is_possible(world, action)
  claim every id: Id { world.has(id) == (old world).has(id) }
  claim every id: Id { world.key_of(id) == (old world).key_of(id) }
  claim every id: Id {
    world.is_in_hand(id) == is_in_hand_after(action, id, (old world).is_in_hand(id))
  }

  claim every id: Id {
    world.is_locked(id) == is_locked_after(action, id, (old world).is_locked(id))
  }

  // Turning a lock moves nothing, not even the key.
  claim if action is :unlock(_, _) | :lock(_, _) { identical(world.nesting, old world.nesting) }

  // A put or a climb moves one thing. All else keeps its holder, so what that holds goes with it.
  claim if stowing(action) is some((moved, to)) {
    every id: Id {
      world.place_of(id) == if id == moved { to } else { (old world).place_of(id) }
    }
  }

  match action {
    :open(id) => set_lid(edit world, id, :open)
    :close(id) | :unlock(id, _) => set_lid(edit world, id, :closed)
    :lock(id, _) => set_lid(edit world, id, :locked)
    :lift(id) => set_lifted(edit world, id, true)
    :pick_up(id) => pick_up(edit world, id)
    :drop(id) => relocate(edit world, id, place_of(world, player))
    :climb_out(id) => relocate(edit world, player, place_of(world, id))
    :go_through(id) =>
      relocate(edit world, player, inside(destination(world, id) else panic("it's possible")))
    :put_away(id, to) => {
      relocate(edit world, id, to)
      if to.relation == :under { set_lifted(edit world, to.holder, false) }
    }
    :climb_in(place) => {
      relocate(edit world, player, place)
      if place.relation == :under { set_lifted(edit world, place.holder, true) }
    }
    :switch_on(id) => world.replace(id, Thing { ..world.at(id), is_glowing: true })
    :switch_off(id) => world.replace(id, Thing { ..world.at(id), is_glowing: false })
  }
}

pub spec fn is_in_hand_after(action: Action, id: Id, was_in_hand: Bool) -> Bool {
  match action {
    :pick_up(taken) if taken == id => true
    :drop(left) | :put_away(left, _) if left == id => false
    else => was_in_hand
  }
}

pub spec fn is_locked_after(action: Action, id: Id, was_locked: Bool) -> Bool {
  match action {
    :lock(lock, _) if lock == id => true
    :unlock(lock, _) if lock == id => false
    else => was_locked
  }
}

fn set_lid(edit world: World, id: Id, lid: Lid) { world.replace(id, Thing { ..world.at(id), lid }) }

fn set_lifted(edit world: World, id: Id, is_lifted: Bool) {
  world.replace(id, Thing { ..world.at(id), is_lifted })
}

// What was under a thing is left behind, in plain view.
fn pick_up(edit world: World, id: Id) {
  require world.has(id) and not world.is_in_hand(id)
  claim identical(world.things, old world.things)
  claim every other: Id {
    world.is_in_hand(other) == (other == id or (old world).is_in_hand(other))
  }

  place = place_of(world, id)
  covered = world.contents(Place { holder: id, relation: :under })
  relocate(edit world, id, inside(player))
  for other in covered { relocate(edit world, other, place) }
}

fn place_of(world: World, id: Id) -> Place {
  world.place_of(id) else panic("only a room has no place")
}

fn relocate(edit world: World, id: Id, to: Place) {
  world.move(id, to) catch _ { panic("a possible action only makes moves that fit") }
}
