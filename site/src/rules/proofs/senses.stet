// What senses.stet promises, in a writer's terms, for worlds of any size and depth.
part of senses

import ../world { inside }

// Whether a thing is in this place, or is held at any depth by something that is.
pub spec fn is_within(world: World, id: Id, place: Place) -> Bool {
  decreases world.nesting.depth_of(id)
  claim if result {
    world.nesting.depth_of(place.holder) < world.nesting.depth_of(id)
  }

  own = world.place_of(id) else return false
  own == place or is_within(world, own.holder, place)
}

// Whether a thing is on the other side of a lid, an underside or a room's walls from the player.
pub spec fn is_cut_off(world: World, id: Id, place: Place) -> Bool {
  id != place.holder and is_within(world, id, place) != is_within(world, player, place)
}

// What stands in a sense's way, in README.md's words. This is kept apart from `blocks`, so that a
// slip in one isn't in the other.
pub spec fn stops(world: World, place: Place, sense: Sense) -> Bool {
  holder = world.things.get(place.holder) else return false
  is_behind_a_lid = place.relation == :inside and holder.lid is :closed | :locked
  is_covered = place.relation == :under and not holder.is_lifted
  passes_through = sense == :sight and holder.is_transparent
  holder.kind == :room
    or (holder.kind == :object and (is_behind_a_lid or is_covered) and not passes_through)
}

// Whether the sense gets past everything between the player and a thing, however many lids that is,
// and whichever of the two is behind them.
pub spec fn has_clear_path(world: World, id: Id, sense: Sense) -> Bool {
  every place: Place {
    if is_cut_off(world, id, place) { not stops(world, place, sense) }
  }
}

// A door can also be come at from the room that it leads to.
pub spec fn is_open_to(world: World, id: Id, sense: Sense) -> Bool {
  has_clear_path(world, id, sense)
    or (world.far_side(id) is some(room) and has_clear_path(world, room, sense))
}

pub spec fn does_light_arrive(world: World) -> Bool {
  any lamp, thing in world.things { thing.is_glowing and is_open_to(world, lamp, :sight) }
}

// All of sight: a thing is seen just when nothing opaque is in the way of it, or of some light.
pub proof fn what_is_seen(world: World, id: Id) {
  claim can_see(world, id) == (is_open_to(world, id, :sight) and does_light_arrive(world))

  what_is_exposed(world, id, :sight)
  when_there_is_light(world)
}

// All of touch: nothing shut is in the way, and the player can find the thing, by light or by feel.
pub proof fn what_is_touched(world: World, id: Id) {
  require world.has(id)

  spec is_at_hand = world.nesting.encloses(player, id) or world.nesting.encloses(id, player)
  claim can_touch(world, id)
    == (is_open_to(world, id, :touch)
      and (does_light_arrive(world) or is_at_hand or world.at(id).kind == :door))

  what_is_exposed(world, id, :touch)
  when_there_is_light(world)
}

// Whatever stops light stops a hand too.
pub proof fn what_is_touched_in_the_light_is_seen(world: World, id: Id) {
  claim if can_touch(world, id) and has_light(world) { can_see(world, id) }

  what_is_exposed(world, id, :touch)
}

// Whether all that parts a thing from the player is transparent, or is just the top of something.
pub spec fn is_only_behind_glass(world: World, id: Id) -> Bool {
  every place: Place {
    if is_cut_off(world, id, place) {
      world.things.get(place.holder) is some(holder)
        and holder.kind == :object
        and (holder.is_transparent or place.relation == :on)
    }
  }
}

// Light passes any number of panes, inward and outward. So the lamp, the player and what it shows
// them can each be in glass inside glass, with every lid locked.
pub proof fn light_passes_all_glass(world: World, lamp: Id, id: Id) {
  require world.has(lamp) and world.at(lamp).is_glowing
  require is_only_behind_glass(world, lamp) and is_only_behind_glass(world, id)
  claim can_see(world, lamp) and can_see(world, id)

  what_is_seen(world, lamp)
  what_is_seen(world, id)
}

// The plainest case of the player inside: a lamp that stands beside their glass lights what's in
// it.
pub proof fn light_comes_in_through_glass(world: World, container: Id, lamp: Id, id: Id) {
  require world.has(container) and world.at(container).kind == :object
  require world.at(container).is_transparent and world.place_of(player) == inside(container)
  require world.has(lamp) and world.at(lamp).is_glowing
  require world.place_of(lamp) == world.place_of(container)
  require world.place_of(id) == inside(container)
  claim can_see(world, lamp) and can_see(world, id)

  light_passes_all_glass(world, lamp, id)
}

// No hand passes a shut lid in either direction, whether or not it's transparent.
pub proof fn shut_containers_block_touch(world: World, container: Id, id: Id) {
  require world.has(container) and world.at(container).kind == :object
  require world.at(container).lid is :closed | :locked
  require is_cut_off(world, id, inside(container))
  claim not can_touch(world, id) and not can_carry(world, id)

  barriers_separate(world, id, inside(container), :touch)
}

// A player who is shut in something or covered by it, and can touch it, is stopped by nothing
// nearer.
pub proof fn its_own_barrier_is_the_nearest(world: World, barrier: Place) {
  require world.has(barrier.holder) and world.at(barrier.holder).kind == :object
  require stops(world, barrier, :touch) and is_within(world, player, barrier)
  claim if can_touch(world, barrier.holder) { nearest_barrier(world, player, :touch) == barrier }

  enclosure_gives_side(world, player, barrier, :touch)
}

pub proof fn shut_opaque_containers_block_sight(world: World, container: Id, id: Id) {
  require world.has(container) and world.at(container).kind == :object
  require world.at(container).lid is :closed | :locked and not world.at(container).is_transparent
  require is_cut_off(world, id, inside(container))
  claim not can_perceive(world, id)

  barriers_separate(world, id, inside(container), :sight)
  barriers_separate(world, id, inside(container), :touch)
}

pub proof fn what_is_covered_is_hidden(world: World, cover: Id, id: Id) {
  require world.has(cover) and world.at(cover).kind == :object and not world.at(cover).is_lifted
  require is_cut_off(world, id, Place { holder: cover, relation: :under })
  claim not can_touch(world, id)
  claim world.at(cover).is_transparent or not can_see(world, id)

  barriers_separate(world, id, Place { holder: cover, relation: :under }, :touch)
  if not world.at(cover).is_transparent {
    barriers_separate(world, id, Place { holder: cover, relation: :under }, :sight)
  }
}

// Only a door is in two rooms at once.
pub proof fn other_rooms_are_hidden(world: World, room: Id, id: Id) {
  require world.has(room) and world.at(room).kind == :room
  require world.has(id) and world.at(id).kind != :door and is_cut_off(world, id, inside(room))
  claim not can_perceive(world, id)

  barriers_separate(world, id, inside(room), :sight)
}

pub proof fn nothing_is_seen_unless_something_glows(world: World, id: Id) {
  require every _, thing in world.things { not thing.is_glowing }
  claim not can_see(world, id)
}

// What's in a transparent container is in view whenever the container is, and if it glows, then it
// lights all else that's in view. The lid makes no difference.
pub proof fn transparent_containers_pass_light(world: World, container: Id, id: Id, other: Id) {
  require world.has(container) and world.at(container).kind == :object
  require world.at(container).is_transparent and is_exposed(world, container, :sight)
  require world.has(id) and world.place_of(id) == inside(container)
  claim is_exposed(world, id, :sight)
  claim can_see(world, id) == can_see(world, container)
  claim if world.at(id).is_glowing and is_exposed(world, other, :sight) { can_see(world, other) }

  nearest_barrier_blocks(world, player, :sight)
}

// Whatever lies beside the player in the light can be seen and touched, and carried if it's loose.
pub proof fn what_is_beside_the_player_is_in_reach(world: World, id: Id) {
  require world.has(id) and world.place_of(id) == world.place_of(player) and has_light(world)
  claim can_see(world, id) and can_touch(world, id)
  claim can_carry(world, id) == world.at(id).is_portable()

  has_a_barrier(world, player, :sight)
}

proof fn when_there_is_light(world: World) {
  claim has_light(world) == does_light_arrive(world)

  prove every lamp, _ in world.things {
    is_exposed(world, lamp, :sight) == is_open_to(world, lamp, :sight)
  } by {
    what_is_exposed(world, lamp, :sight)
  }
}

proof fn what_is_exposed(world: World, id: Id, sense: Sense) {
  claim is_exposed(world, id, sense) == is_open_to(world, id, sense)

  has_a_barrier(world, player, sense)
  if nearest_barrier(world, player, sense) is some(around) {
    paths_are_clear_within_an_enclosure(world, id, around, sense)
    if world.far_side(id) is some(room) {
      paths_are_clear_within_an_enclosure(world, room, around, sense)
    }
  }
}

proof fn paths_are_clear_within_an_enclosure(world: World, id: Id, around: Place, sense: Sense) {
  require nearest_barrier(world, player, sense) == around

  spec shares_it = id == around.holder or nearest_barrier(world, id, sense) == around
  claim has_clear_path(world, id, sense) == shares_it

  nearest_barrier_blocks(world, player, sense)
  if shares_it {
    // The two are on the same side of every barrier.
    prove every place: Place {
      if stops(world, place, sense) { not is_cut_off(world, id, place) }
    } by {
      enclosure_gives_side(world, id, place, sense)
      enclosure_gives_side(world, player, place, sense)
    }
  } else {
    if nearest_barrier(world, id, sense) is some(own) and is_within(world, id, around) {
      // The thing is shut away somewhere deeper than the player is.
      nearest_barrier_blocks(world, id, sense)
      enclosure_gives_side(world, id, own, sense)

      // So its own enclosure is in the way.
      prove stops(world, own, sense) and is_cut_off(world, id, own)
    } else {
      // Otherwise the player's is.
      prove stops(world, around, sense) and is_cut_off(world, id, around)
    }
  }
}

proof fn barriers_separate(world: World, id: Id, place: Place, sense: Sense) {
  require is_barrier(world, place, sense)
  require world.at(place.holder).kind == :object or world.far_side(id) is none
  require is_cut_off(world, id, place)
  claim not is_exposed(world, id, sense)

  enclosure_gives_side(world, id, place, sense)
  enclosure_gives_side(world, player, place, sense)
}

// A thing's enclosure says which side of every barrier it's on.
proof fn enclosure_gives_side(world: World, id: Id, place: Place, sense: Sense) {
  decreases world.nesting.depth_of(id)
  require is_barrier(world, place, sense)
  claim is_within(world, id, place)
    == (nearest_barrier(world, id, sense) is some(around)
      and (around == place or is_within(world, around.holder, place)))

  if world.place_of(id) is some(own) { enclosure_gives_side(world, own.holder, place, sense) }
}

pub proof fn nearest_barrier_blocks(world: World, id: Id, sense: Sense) {
  decreases world.nesting.depth_of(id)
  claim if nearest_barrier(world, id, sense) is some(around) { is_barrier(world, around, sense) }

  if world.place_of(id) is some(own) { nearest_barrier_blocks(world, own.holder, sense) }
}

pub proof fn has_a_barrier(world: World, id: Id, sense: Sense) {
  decreases world.nesting.depth_of(id)
  require world.place_of(id) is not none
  claim nearest_barrier(world, id, sense) is not none

  if world.place_of(id) is some(own) and not is_barrier(world, own, sense) {
    has_a_barrier(world, own.holder, sense)
  }
}
