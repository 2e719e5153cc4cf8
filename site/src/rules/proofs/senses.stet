// What senses.stet promises, in a writer's terms, for worlds of any size and depth.
part of senses

import ../world { inside }

// All of sight: a thing is seen just when nothing opaque is in the way of it, or of some light.
pub proof fn what_is_seen(world: World, id: Id) {
  claim can_see(world, id) == (is_open_to(world, id, :sight) and does_light_arrive(world))

  what_is_exposed(world, id, :sight)
  when_there_is_light(world)
}

// All of touch: nothing shut is in the way, and the player can find the thing, by light or by feel.
pub proof fn what_is_touched(world: World, id: Id) {
  spec is_door = world.things.get(id)?.kind == :door
  spec is_at_hand = world.nesting.encloses(player, id) or world.nesting.encloses(id, player)
  claim can_touch(world, id)
    == (is_open_to(world, id, :touch) and (does_light_arrive(world) or is_at_hand or is_door))

  what_is_exposed(world, id, :touch)
  when_there_is_light(world)
}

// The next two follow from those. They're SPEC.md's own rule, that closed transparent containers
// pass light and block touch, in words that don't depend on `stops`.

// Light passes any number of panes, inward and outward. So the lamp, the player and what it shows
// them can each be in glass inside glass, with every lid locked.
pub proof fn light_passes_all_glass(world: World, lamp: Id, id: Id) {
  require world.has(lamp) and world.at(lamp).is_glowing
  require is_only_behind_glass(world, lamp) and is_only_behind_glass(world, id)
  claim can_see(world, lamp) and can_see(world, id)

  what_is_seen(world, lamp)
  what_is_seen(world, id)
}

// No hand passes a shut lid in either direction, whether or not it's transparent.
pub proof fn shut_containers_block_touch(world: World, container: Id, id: Id) {
  require world.has(container) and world.at(container).kind == :object
  require world.at(container).lid is :closed | :locked
  require is_cut_off(world, id, inside(container))
  claim not can_touch(world, id) and not can_carry(world, id)

  what_is_touched(world, id)
}

// The rest are the terms that those use.

// Whether a thing is in this place, or is held at any depth by something that is.
pub spec fn is_within(world: World, id: Id, place: Place) -> Bool {
  decreases world.nesting.depth_of(id)
  claim if result {
    world.nesting.depth_of(place.holder) < world.nesting.depth_of(id)
  }

  own = world.place_of(id) else return false
  own == place or is_within(world, own.holder, place)
}

// Whether a thing is on the other side of a lid, an underside or a room's walls from the player.
pub spec fn is_cut_off(world: World, id: Id, place: Place) -> Bool {
  id != place.holder and is_within(world, id, place) != is_within(world, player, place)
}

// What stands in a sense's way, in README.md's words. This is kept apart from `blocks`, so that a
// slip in one isn't in the other.
pub spec fn stops(world: World, place: Place, sense: Sense) -> Bool {
  holder = world.things.get(place.holder) else return false
  is_behind_a_lid = place.relation == :inside and holder.lid is :closed | :locked
  is_covered = place.relation == :under and not holder.is_lifted
  passes_through = sense == :sight and holder.is_transparent
  holder.kind == :room
    or (holder.kind == :object and (is_behind_a_lid or is_covered) and not passes_through)
}

// Whether the sense gets past everything between the player and a thing, however many lids that is,
// and whichever of the two is behind them.
pub spec fn has_clear_path(world: World, id: Id, sense: Sense) -> Bool {
  every place: Place {
    if is_cut_off(world, id, place) { not stops(world, place, sense) }
  }
}

// A door can also be come at from the room that it leads to.
pub spec fn is_open_to(world: World, id: Id, sense: Sense) -> Bool {
  has_clear_path(world, id, sense)
    or (world.far_side(id) is some(room) and has_clear_path(world, room, sense))
}

pub spec fn does_light_arrive(world: World) -> Bool {
  any lamp, thing in world.things { thing.is_glowing and is_open_to(world, lamp, :sight) }
}

// Whether all that parts a thing from the player is transparent, or is just the top of something.
pub spec fn is_only_behind_glass(world: World, id: Id) -> Bool {
  every place: Place {
    if is_cut_off(world, id, place) {
      world.things.get(place.holder) is some(holder)
        and holder.kind == :object
        and (holder.is_transparent or place.relation == :on)
    }
  }
}
