// Why the walk that describes a world comes to everything that's perceived.
part of description

// A sentence in the page's own wording, which will get past the check on every sentence.
spec fn is_sound(world: World, said: [Piece]) -> Bool {
  is_own(said) and every id: Id {
    if mentions(said, id) { can_perceive(world, id) }
  }
}

spec fn introduces(world: World, paragraph: [Phrase], id: Id) -> Bool {
  any said in paragraph { is_sound(world, said) and mentions(said, id) }
}

spec fn is_known_object(world: World, id: Id) -> Bool {
  world.things.get(id)?.kind == :object and can_perceive(world, id)
}

spec fn is_known_holder(world: World, id: Id) -> Bool {
  is_known_object(world, id) and world.nesting.encloses(id, player)
}

// Whether a thing holds the player, is carried by them, or is with an object that lies in the open.
spec fn is_walked_to(world: World, around: Place, id: Id) -> Bool {
  world.nesting.encloses(id, player)
    or branch(world, player, id) is not none
    or (branch(world, around.holder, id) is some(first)
      and world.place_of(first) == around
      and world.at(first).kind == :object
      and (first == id or branch(world, first, id) is not none))
}

// What holds the player is left to the first paragraph.
spec fn is_told(world: World, paragraph: [Phrase], id: Id) -> Bool {
  world.nesting.encloses(id, player) or introduces(world, paragraph, id)
}

spec fn has_details(world: World, paragraph: [Phrase], holder: Id) -> Bool {
  every id: Id {
    if branch(world, holder, id) is not none { is_told(world, paragraph, id) }
  }
}

spec fn covers_the_perceived(world: World, paragraphs: [Paragraph]) -> Bool {
  every id in world.ids {
    if world.at(id).kind is :object | :door and can_perceive(world, id) {
      any paragraph in paragraphs { introduces(world, paragraph, id) }
    }
  }
}

// The thing that's directly in, on or under `holder` and is or holds `id`, as long as all from
// there to `id` is perceived, and isn't the player.
spec fn branch(world: World, holder: Id, id: Id) -> Id? {
  decreases world.nesting.depth_of(id)
  claim if result is not none {
    world.things.get(holder) is some(thing) and thing.kind != :door
  }

  place = try world.place_of(id)
  if id == player or not can_perceive(world, id) { return none }
  if place.holder == holder { id } else { branch(world, holder, place.holder) }
}

proof fn details_add_up(world: World, paragraph: [Phrase], holder: Id) {
  require every id: Id {
    if world.place_of(id)?.holder == holder and id != player and can_perceive(world, id) {
      is_told(world, paragraph, id) and has_details(world, paragraph, id)
    }
  }

  claim has_details(world, paragraph, holder)

  prove every id: Id {
    if branch(world, holder, id) is not none { is_told(world, paragraph, id) }
  } by {
    a_branch_leads_on(world, holder, id)
  }
}

proof fn a_branch_leads_on(world: World, holder: Id, id: Id) {
  decreases world.nesting.depth_of(id)
  claim if branch(world, holder, id) is some(first) {
    world.place_of(first)?.holder == holder
      and first != player
      and can_perceive(world, first)
      and (first == id or branch(world, first, id) is not none)
  }

  if world.place_of(id) is some(own) { a_branch_leads_on(world, holder, own.holder) }
}

proof fn four_paragraphs_cover_all(world: World, around: Place, paragraphs: [Paragraph]) {
  require paragraphs.size == 4
  require every id: Id {
    if is_known_object(world, id) { is_walked_to(world, around, id) }
  }

  require every id: Id {
    if is_known_holder(world, id) { introduces(world, paragraphs[0], id) }
  }

  require every id: Id {
    if world.place_of(id) == around and world.at(id).kind == :object {
      is_told(world, paragraphs[1], id) and has_details(world, paragraphs[1], id)
    }
  }

  require every id in world.ids {
    if world.at(id).kind == :door and can_perceive(world, id) {
      introduces(world, paragraphs[2], id)
    }
  }

  require has_details(world, paragraphs[3], player)
  claim covers_the_perceived(world, paragraphs)
}

proof fn what_is_seen_is_walked(world: World, around: Place) {
  require has_light(world) and nearest_barrier(world, player, :sight) == around
  claim every id: Id {
    if world.place_of(id) == around { can_perceive(world, id) }
  }

  claim every id: Id {
    if can_perceive(world, id) { can_see(world, id) }
  }

  claim every id: Id {
    if is_known_object(world, id) { is_walked_to(world, around, id) }
  }

  nearest_barrier_blocks(world, player, :sight)
  prove every id: Id {
    if can_perceive(world, id) { can_see(world, id) }
  } by {
    what_is_touched_in_the_light_is_seen(world, id)
  }

  prove every id: Id {
    if is_known_object(world, id) { is_walked_to(world, around, id) }
  } by {
    if id != around.holder {
      prove can_see(world, id)
      what_is_seen_is_on_a_branch(world, around, id)
      a_branch_leads_on(world, around.holder, id)
    }
  }
}

proof fn what_is_felt_is_walked(world: World) {
  require not has_light(world)
  claim every id: Id {
    if is_known_object(world, id) {
      is_known_holder(world, id) or branch(world, player, id) is not none
    }
  }

  prove every id: Id {
    if is_known_object(world, id) and not is_known_holder(world, id) {
      branch(world, player, id) is not none
    }
  } by {
    what_is_carried_is_on_a_branch(world, id)
  }
}

// Where the walk outward from the player stops, there's nothing more to tell.
proof fn no_holder_is_known_beyond(world: World, inner: Id) {
  require inner == player or world.nesting.encloses(inner, player)
  require world.place_of(inner) is not some(place) or not is_known_object(world, place.holder)
  claim every id: Id {
    if is_known_holder(world, id) { not world.nesting.encloses(id, inner) }
  }

  holders_hold_in_turn(world, player, inner)
  prove every id: Id {
    if is_known_holder(world, id) { not world.nesting.encloses(id, inner) }
  } by {
    if world.place_of(inner) is some(place) and world.nesting.encloses(id, place.holder) {
      holders_are_perceived_in_turn(world, place.holder, id)
    }
  }
}

proof fn what_is_in_hand_is_perceived(world: World) {
  claim every id: Id {
    if world.place_of(id) == inside(player) { can_perceive(world, id) }
  }

  has_a_barrier(world, player, :touch)
}

proof fn holders_hold_in_turn(world: World, id: Id, inner: Id) {
  decreases world.nesting.depth_of(id)
  require inner == id or world.nesting.encloses(inner, id)
  claim if world.place_of(inner) is some(place) { world.nesting.encloses(place.holder, id) }

  if inner != id and world.place_of(id) is some(own) {
    holders_hold_in_turn(world, own.holder, inner)
  }
}

// Whatever shares the player's light is with the player, or with something that lies in the open.
proof fn what_is_seen_is_on_a_branch(world: World, around: Place, id: Id) {
  decreases world.nesting.depth_of(id)
  require has_light(world) and nearest_barrier(world, player, :sight) == around
  require id != player and nearest_barrier(world, id, :sight) == around
  claim branch(world, player, id) is not none
    or (branch(world, around.holder, id) is some(first) and world.place_of(first) == around)

  if world.place_of(id) is some(own) and own != around and own.holder != player {
    what_is_seen_is_on_a_branch(world, around, own.holder)
  }
}

proof fn what_is_carried_is_on_a_branch(world: World, id: Id) {
  decreases world.nesting.depth_of(id)
  require world.nesting.encloses(player, id)
  require nearest_barrier(world, id, :touch) == nearest_barrier(world, player, :touch)
  claim branch(world, player, id) is not none

  has_a_barrier(world, player, :touch)
  if world.place_of(id) is some(own) and own.holder != player {
    what_is_carried_is_on_a_branch(world, own.holder)
  }
}

// Going outward from the player, nothing is perceived after the first holder that isn't.
proof fn holders_are_perceived_in_turn(world: World, inner: Id, outer: Id) {
  require world.nesting.encloses(inner, player) and world.nesting.encloses(outer, inner)
  require world.things.get(outer)?.kind == :object and can_perceive(world, outer)
  claim can_perceive(world, inner)

  enclosures_extend_outward(world, player, inner, outer, :touch)
}

proof fn enclosures_extend_outward(world: World, id: Id, inner: Id, outer: Id, sense: Sense) {
  decreases world.nesting.depth_of(id)
  require world.nesting.encloses(inner, id) and world.nesting.encloses(outer, inner)
  claim if nearest_barrier(world, id, sense) is some(around)
      and (outer == around.holder or nearest_barrier(world, outer, sense) == around) {
    nearest_barrier(world, inner, sense) == around
  }

  if world.place_of(id) is some(own) and own.holder != inner {
    enclosures_extend_outward(world, own.holder, inner, outer, sense)
  }
}
