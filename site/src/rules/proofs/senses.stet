// What senses.stet promises, in a writer's terms, for worlds of any size and depth.
part of senses

import ../world { inside }

// Whether a thing is in this place, or is held at any depth by something that is.
pub spec fn is_within(world: World, id: Id, place: Place) -> Bool {
  decreases world.nesting.depth_of(id)

  own = world.place_of(id) else return false
  own == place or is_within(world, own.holder, place)
}

// Whether a thing is on the other side of a lid, an underside or a room's walls from the player.
pub spec fn is_cut_off(world: World, id: Id, place: Place) -> Bool {
  id != place.holder and is_within(world, id, place) != is_within(world, player, place)
}

// No hand passes a shut lid in either direction, whether or not it's transparent.
pub proof fn shut_containers_block_touch(world: World, container: Id, id: Id) {
  require world.has(container) and world.at(container).kind == :object
  require world.at(container).lid is :closed | :locked
  require is_cut_off(world, id, inside(container))
  claim not can_touch(world, id) and not can_carry(world, id)

  barriers_separate(world, id, inside(container), :touch)
}

pub proof fn shut_opaque_containers_block_sight(world: World, container: Id, id: Id) {
  require world.has(container) and world.at(container).kind == :object
  require world.at(container).lid is :closed | :locked and not world.at(container).is_transparent
  require is_cut_off(world, id, inside(container))
  claim not can_perceive(world, id)

  barriers_separate(world, id, inside(container), :sight)
  barriers_separate(world, id, inside(container), :touch)
}

pub proof fn what_is_covered_is_hidden(world: World, cover: Id, id: Id) {
  require world.has(cover) and world.at(cover).kind == :object and not world.at(cover).is_lifted
  require is_cut_off(world, id, Place { holder: cover, relation: :under })
  claim not can_touch(world, id)
  claim world.at(cover).is_transparent or not can_see(world, id)

  barriers_separate(world, id, Place { holder: cover, relation: :under }, :touch)
  if not world.at(cover).is_transparent {
    barriers_separate(world, id, Place { holder: cover, relation: :under }, :sight)
  }
}

// Only a door is in two rooms at once.
pub proof fn other_rooms_are_hidden(world: World, room: Id, id: Id) {
  require world.has(room) and world.at(room).kind == :room
  require world.has(id) and world.at(id).kind != :door and is_cut_off(world, id, inside(room))
  claim not can_perceive(world, id)

  barriers_separate(world, id, inside(room), :sight)
  barriers_separate(world, id, inside(room), :touch)
}

pub proof fn nothing_is_seen_unless_something_glows(world: World, id: Id) {
  require every _, thing in world.things { not thing.is_glowing }
  claim not can_see(world, id)
}

// What's in a transparent container is in view whenever the container is, and if it glows, then it
// lights all else that's in view. The lid makes no difference.
pub proof fn transparent_containers_pass_light(world: World, container: Id, id: Id, other: Id) {
  require world.has(container) and world.at(container).kind == :object
  require world.at(container).is_transparent and is_exposed(world, container, :sight)
  require world.has(id) and world.place_of(id) == inside(container)
  claim is_exposed(world, id, :sight)
  claim can_see(world, id) == can_see(world, container)
  claim if world.at(id).is_glowing and is_exposed(world, other, :sight) { can_see(world, other) }

  nearest_barrier_blocks(world, player, :sight)
}

// Whatever lies beside the player in the light can be seen and touched, and carried if it's loose.
pub proof fn what_is_beside_the_player_is_in_reach(world: World, id: Id) {
  require world.has(id) and world.place_of(id) == world.place_of(player) and has_light(world)
  claim can_see(world, id) and can_touch(world, id)
  claim can_carry(world, id) == world.at(id).is_portable()

  has_a_barrier(world, player, :sight)
}

proof fn barriers_separate(world: World, id: Id, place: Place, sense: Sense) {
  require is_barrier(world, place, sense)
  require world.at(place.holder).kind == :object or world.far_side(id) is none
  require is_cut_off(world, id, place)
  claim not is_exposed(world, id, sense)

  enclosure_gives_side(world, id, place, sense)
  enclosure_gives_side(world, player, place, sense)
}

// A thing's enclosure says which side of every barrier it's on.
proof fn enclosure_gives_side(world: World, id: Id, place: Place, sense: Sense) {
  decreases world.nesting.depth_of(id)
  require is_barrier(world, place, sense)
  claim is_within(world, id, place)
    == (nearest_barrier(world, id, sense) is some(around)
      and (around == place or is_within(world, around.holder, place)))

  if world.place_of(id) is some(own) { enclosure_gives_side(world, own.holder, place, sense) }
}

proof fn nearest_barrier_blocks(world: World, id: Id, sense: Sense) {
  decreases world.nesting.depth_of(id)
  claim if nearest_barrier(world, id, sense) is some(around) { is_barrier(world, around, sense) }

  if world.place_of(id) is some(own) { nearest_barrier_blocks(world, own.holder, sense) }
}

proof fn has_a_barrier(world: World, id: Id, sense: Sense) {
  decreases world.nesting.depth_of(id)
  require world.place_of(id) is not none
  claim nearest_barrier(world, id, sense) is not none

  if world.place_of(id) is some(own) and not is_barrier(world, own, sense) {
    has_a_barrier(world, own.holder, sense)
  }
}
