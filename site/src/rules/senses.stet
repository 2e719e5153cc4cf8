// What the player can see, touch and carry.
//
// Sight and touch each spread until they meet a barrier: a room's walls, a shut lid, or something
// that lies on top. The place where a sense is stopped is an *enclosure*, and the player senses
// what shares theirs. The only difference between the two is that sight passes through glass.
import ./nesting { Id, Place, Relation }
import ./thing { Thing }
import ./world { World, player }

part proofs/senses, proofs/enclosures

pub type Sense = sight | touch

// Whether a holder keeps a sense from what's on this side of it.
pub fn blocks(holder: Thing, relation: Relation, sense: Sense) -> Bool {
  if holder.kind != :object { return holder.kind == :room }
  is_covered = match relation {
    :inside => holder.is_shut()
    :on => false
    :under => not holder.is_lifted
  }

  is_covered and (sense == :touch or not holder.is_transparent)
}

pub fn is_barrier(world: World, place: Place, sense: Sense) -> Bool {
  world.things.get(place.holder) is some(holder) and blocks(holder, place.relation, sense)
}

// The nearest barrier around a thing. Only a room has none.
pub fn enclosure(world: World, id: Id, sense: Sense) -> Place? {
  claim result == nearest_barrier(world, id, sense)
  claim terminates

  var inner = id
  while world.place_of(inner) is some(place) {
    decreases world.nesting.depth_of(inner)
    invariant nearest_barrier(world, inner, sense) == nearest_barrier(world, id, sense)

    if is_barrier(world, place, sense) { return place }
    inner = place.holder
  }

  none
}

pub spec fn nearest_barrier(world: World, id: Id, sense: Sense) -> Place? {
  decreases world.nesting.depth_of(id)
  claim if result is some(barrier) { world.nesting.encloses(barrier.holder, id) }

  place = try world.place_of(id)
  if is_barrier(world, place, sense) { place } else { nearest_barrier(world, place.holder, sense) }
}

// An enclosure has its contents, the thing whose walls make it, and any doors that open into it.
fn is_present(world: World, id: Id, around: Place, sense: Sense) -> Bool {
  id == around.holder
    or enclosure(world, id, sense) == around
    or world.far_side(id) == around.holder
}

// Whether no barrier to this sense stands between the player and a thing, whatever the light.
pub fn is_exposed(world: World, id: Id, sense: Sense) -> Bool {
  enclosure(world, player, sense) is some(around) and is_present(world, id, around, sense)
}

// Whether anything glows in the enclosure that a place is part of.
pub fn is_lit_at(world: World, place: Place) -> Bool {
  around = if is_barrier(world, place, :sight) {
    place
  } else {
    enclosure(world, place.holder, :sight) else return false
  }

  world.things.any((id, thing) => thing.is_glowing and is_present(world, id, around, :sight))
}

pub fn has_light(world: World) -> Bool {
  world.place_of(player) is some(place) and is_lit_at(world, place)
}

pub fn can_see(world: World, id: Id) -> Bool { is_exposed(world, id, :sight) and has_light(world) }

// In the dark, the player can still find what they carry, what they're in, on or under, and doors.
fn is_found_by_feel(world: World, id: Id) -> Bool {
  world.contains(player, id) or world.contains(id, player) or world.things.get(id)?.kind == :door
}

pub fn can_touch(world: World, id: Id) -> Bool {
  is_exposed(world, id, :touch) and (is_found_by_feel(world, id) or has_light(world))
}

pub fn can_perceive(world: World, id: Id) -> Bool { can_see(world, id) or can_touch(world, id) }

// Nobody can pick up what they're standing on.
pub fn can_carry(world: World, id: Id) -> Bool {
  claim result
    == (can_touch(world, id)
      and world.at(id).kind == :object
      and not world.at(id).is_fixed
      and not world.nesting.encloses(id, player))

  can_touch(world, id) and world.at(id).is_portable() and not world.contains(id, player)
}

pub fn visible(world: World) -> List<Id> {
  claim every id in world.ids {
    result.has(id) == (is_listed(world, id) and can_see(world, id))
  }

  world.ids.filter(id => is_listed(world, id) and can_see(world, id))
}

pub fn touchable(world: World) -> List<Id> {
  claim every id in world.ids {
    result.has(id) == (is_listed(world, id) and can_touch(world, id))
  }

  world.ids.filter(id => is_listed(world, id) and can_touch(world, id))
}

pub fn carriable(world: World) -> List<Id> {
  claim every id in world.ids { result.has(id) == can_carry(world, id) }

  world.ids.filter(id => can_carry(world, id))
}

// The player and the room go without saying.
fn is_listed(world: World, id: Id) -> Bool {
  claim result == (id != player and world.at(id).kind != :room)

  world.at(id).kind is :object | :door
}
