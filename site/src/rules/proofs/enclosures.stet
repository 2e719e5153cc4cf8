// Lemmas about enclosures, which the senses' promises rest on. The proofs of actions and
// descriptions use some of them too.
part of senses

proof fn when_there_is_light(world: World) {
  claim has_light(world) == does_light_arrive(world)

  prove every lamp, _ in world.things {
    is_exposed(world, lamp, :sight) == is_open_to(world, lamp, :sight)
  } by {
    what_is_exposed(world, lamp, :sight)
  }
}

proof fn what_is_exposed(world: World, id: Id, sense: Sense) {
  claim is_exposed(world, id, sense) == is_open_to(world, id, sense)

  has_a_barrier(world, player, sense)
  if nearest_barrier(world, player, sense) is some(around) {
    paths_are_clear_within_an_enclosure(world, id, around, sense)
    if world.far_side(id) is some(room) {
      paths_are_clear_within_an_enclosure(world, room, around, sense)
    }
  }
}

proof fn paths_are_clear_within_an_enclosure(world: World, id: Id, around: Place, sense: Sense) {
  require nearest_barrier(world, player, sense) == around

  spec shares_it = id == around.holder or nearest_barrier(world, id, sense) == around
  claim has_clear_path(world, id, sense) == shares_it

  nearest_barrier_blocks(world, player, sense)
  if shares_it {
    // The two are on the same side of every barrier.
    prove every place: Place {
      if stops(world, place, sense) { not is_cut_off(world, id, place) }
    } by {
      enclosure_gives_side(world, id, place, sense)
    }
  } else {
    if nearest_barrier(world, id, sense) is some(own) and is_within(world, id, around) {
      // The thing is shut away somewhere deeper than the player is.
      nearest_barrier_blocks(world, id, sense)

      // So its own enclosure is in the way.
      prove stops(world, own, sense) and is_cut_off(world, id, own)
    } else {
      // Otherwise the player's is.
      prove stops(world, around, sense) and is_cut_off(world, id, around)
    }
  }
}

// A thing's enclosure says which side of every barrier it's on.
proof fn enclosure_gives_side(world: World, id: Id, place: Place, sense: Sense) {
  decreases world.nesting.depth_of(id)
  require is_barrier(world, place, sense)
  claim is_within(world, id, place)
    == (nearest_barrier(world, id, sense) is some(around)
      and (around == place or is_within(world, around.holder, place)))

  if world.place_of(id) is some(own) { enclosure_gives_side(world, own.holder, place, sense) }
}

pub proof fn nearest_barrier_blocks(world: World, id: Id, sense: Sense) {
  decreases world.nesting.depth_of(id)
  claim if nearest_barrier(world, id, sense) is some(around) { is_barrier(world, around, sense) }

  if world.place_of(id) is some(own) { nearest_barrier_blocks(world, own.holder, sense) }
}

pub proof fn has_a_barrier(world: World, id: Id, sense: Sense) {
  decreases world.nesting.depth_of(id)
  require world.place_of(id) is not none
  claim nearest_barrier(world, id, sense) is not none

  if world.place_of(id) is some(own) and not is_barrier(world, own, sense) {
    has_a_barrier(world, own.holder, sense)
  }
}

// A player who is shut in something or covered by it, and can touch it, is stopped by nothing
// nearer.
pub proof fn its_own_barrier_is_the_nearest(world: World, barrier: Place) {
  require world.has(barrier.holder) and world.at(barrier.holder).kind == :object
  require stops(world, barrier, :touch) and is_within(world, player, barrier)
  claim if can_touch(world, barrier.holder) { nearest_barrier(world, player, :touch) == barrier }

  enclosure_gives_side(world, player, barrier, :touch)
}

// Whatever stops light stops a hand too.
pub proof fn what_is_touched_in_the_light_is_seen(world: World, id: Id) {
  claim if can_touch(world, id) and has_light(world) { can_see(world, id) }

  what_is_exposed(world, id, :touch)
}
