// What actions.stet promises of the moves that are possible. What a move changes is claimed at the
// top of `perform`.
part of actions

import ../senses {
  has_clear_path, is_cut_off, is_within, its_own_barrier_is_the_nearest,
  shut_containers_block_touch, stops, what_is_touched,
}

// So a key that's locked in a box, even a glass one, can't be taken until the box has been opened.
pub proof fn nothing_is_done_through_a_shut_lid(world: World, container: Id, action: Action) {
  require world.has(container) and world.at(container).kind == :object
  require world.at(container).lid is :closed | :locked
  require is_cut_off(world, action.subject(), inside(container))
  claim not is_possible(world, action)

  shut_containers_block_touch(world, container, action.subject())
}

// The container itself is on both sides of its lid, but only the lid can be got at from within.
pub proof fn only_the_lid_is_worked_from_inside(world: World, action: Action) {
  spec container = action.subject()

  require world.has(container) and world.at(container).kind == :object
  require world.at(container).lid is :closed | :locked
  require is_within(world, player, inside(container))

  claim if is_possible(world, action) { action is :open(_) | :unlock(_, _) | :lock(_, _) }

  its_own_barrier_is_the_nearest(world, inside(container))
}

// The thing in hand that a key is, or is carried with at any depth.
pub spec fn carrier(world: World, key: Id) -> Id? {
  decreases world.nesting.depth_of(key)
  claim (result is not none) == world.nesting.encloses(player, key)
  claim if result is some(held) {
    world.is_in_hand(held) and (held == key or world.nesting.encloses(held, key))
  }

  place = try world.place_of(key)
  if place.holder == player { key } else { carrier(world, place.holder) }
}

// Where a key works from, in README.md's words. Light doesn't come into it.
pub spec fn is_ready_to_turn(world: World, key: Id) -> Bool {
  is_loose = world.things.get(key) is some(thing) and not thing.is_fixed
  world.is_in_hand(key)
    or (world.nesting.encloses(player, key) and is_loose and has_clear_path(world, key, :touch))
}

pub proof fn when_a_lock_turns(world: World, lock: Id, key: Id) {
  require world.has(lock)

  spec can_turn =
    can_touch(world, lock) and world.key_of(lock) == key and is_ready_to_turn(world, key)
  claim is_possible(world, :unlock(lock, key)) == (world.at(lock).lid == :locked and can_turn)
  claim is_possible(world, :lock(lock, key)) == (world.at(lock).lid == :closed and can_turn)

  what_is_touched(world, key)
}

// So no turn of a key locks it away from the player, or frees one that's locked behind itself.
pub proof fn no_key_turns_from_behind_a_shut_lid(world: World, container: Id, lock: Id, key: Id) {
  require world.has(container) and world.at(container).kind == :object
  require world.at(container).lid is :closed | :locked
  require is_cut_off(world, key, inside(container))
  claim not is_possible(world, :unlock(lock, key)) and not is_possible(world, :lock(lock, key))

  shut_containers_block_touch(world, container, key)
}

// What a put or a climb moves, and where to.
pub spec fn stowing(action: Action) -> (Id, Place)? {
  match action {
    :put_away(id, to) => (id, to)
    :climb_in(to) => (player, to)
    else => none
  }
}

// Nothing is put, and nobody climbs, to the far side of a shut lid, a cover or a wall, even one of
// glass. The one exception is to slip right under a cover, from outside it.
pub proof fn nothing_is_stowed_across_a_barrier(
  world: World,
  action: Action,
  moved: Id,
  to: Place,
  barrier: Place,
) {
  require is_possible(world, action) and stowing(action) == some((moved, to))
  require stops(world, barrier, :touch)

  spec was_behind = is_within(world, player, barrier)
  spec ends_behind = to == barrier or is_within(world, to.holder, barrier)
  claim is_within(world, moved, barrier) == was_behind
  claim ends_behind == was_behind or (to == barrier and to.relation == :under and not was_behind)

  // A player who's shut in a thing, or covered by it, has none of its places on offer.
  claim not (was_behind and to.holder == barrier.holder)

  what_is_touched(world, to.holder)
  if barrier.holder == to.holder and was_behind { its_own_barrier_is_the_nearest(world, barrier) }
}

pub proof fn nothing_is_switched_across_a_barrier(world: World, id: Id, barrier: Place) {
  require is_possible(world, :switch_on(id)) or is_possible(world, :switch_off(id))
  require stops(world, barrier, :touch)
  claim is_within(world, id, barrier) == is_within(world, player, barrier)

  what_is_touched(world, id)
  if barrier.holder == id and is_within(world, player, barrier) {
    its_own_barrier_is_the_nearest(world, barrier)
  }
}

// So that `perform` never has to refuse one.
pub proof fn nothing_is_stowed_in_itself(world: World, action: Action, moved: Id, to: Place) {
  require is_possible(world, action) and stowing(action) == some((moved, to))
  claim world.at(to.holder).kind == :object
  claim to.holder != moved and not world.nesting.encloses(moved, to.holder)
}

pub spec fn is_in_hand_after(action: Action, id: Id, was_in_hand: Bool) -> Bool {
  match action {
    :pick_up(taken) if taken == id => true
    :drop(left) | :put_away(left, _) if left == id => false
    else => was_in_hand
  }
}

pub spec fn is_locked_after(action: Action, id: Id, was_locked: Bool) -> Bool {
  match action {
    :lock(lock, _) if lock == id => true
    :unlock(lock, _) if lock == id => false
    else => was_locked
  }
}
