// Where everything is. This file knows nothing of lids or light. It only keeps the rule that each
// thing has one location and is never inside itself.
import json { Json }

pub type Id = Size

pub type Relation = inside | on | under
pub Relation is Json

// A place is one side of a holder, such as the inside of a chest or the top of a desk.
pub data Place { holder: Id, relation: Relation }
pub Place is Json

// A room has no place. `depth` counts the holders above a thing.
pub data Spot { place: Place?, depth: Size }
pub Spot is Json

pub type Nesting { pub readonly spots: Map<Id, Spot> = Map() }
  // Every holder exists and is shallower than what it holds, so no chain of holders can loop.
  claim every _, spot in @spots {
    match spot.place {
      some(place) => @spots.get(place.holder) is some(holder) and spot.depth == holder.depth + 1
      none => spot.depth == 0
    }
  }

pub Nesting is Json

pub fn Nesting.new() -> Nesting { Nesting {} }

pub fn Nesting.has(self, id: Id) -> Bool { @spots.has(id) }

pub fn Nesting.place_of(self, id: Id) -> Place? { (try @spots.get(id)).place }

pub fn Nesting.depth_of(self, id: Id) -> Size { @spots.get(id)?.depth else 0 }

// Whether following holders outward from `id` ever comes to `outer`.
pub spec fn Nesting.encloses(self, outer: Id, id: Id) -> Bool {
  decreases @depth_of(id)
  claim if result { @depth_of(outer) < @depth_of(id) }

  place = @place_of(id) else return false
  place.holder == outer or @encloses(outer, place.holder)
}

pub proof fn nothing_contains_itself(nesting: Nesting, id: Id) {
  claim not nesting.encloses(id, id)
}

// Whether `id` is in, on or under `outer`, at any depth.
pub fn Nesting.contains(self, outer: Id, id: Id) -> Bool {
  claim result == @encloses(outer, id)
  claim terminates

  var inner = id
  while @place_of(inner) is some(place) {
    decreases @depth_of(inner)

    // Stepping outward past any other holder leaves the answer as it was.
    invariant @encloses(outer, inner) == @encloses(outer, id)

    if place.holder == outer { return true }
    inner = place.holder
  }

  false
}

pub fn Nesting.add(edit self, id: Id, place: Place?) {
  require not @has(id)
  require place is none or (place is some(it) and @has(it.holder))
  claim @has(id) and @place_of(id) == place
  claim every other: Id {
    other == id
      or (@has(other) == (old self).has(other) and @place_of(other) == (old self).place_of(other))
  }

  depth = if place is some(it) { @depth_of(it.holder) + 1 } else { 0 }
  @spots[id] = Spot { place, depth }
}

// Moves a thing along with all that it holds. Returns false if it would then contain itself.
pub fn Nesting.move(edit self, id: Id, to: Place) -> Bool {
  require @has(id) and @has(to.holder)
  claim result == (to.holder != id and not (old self).encloses(id, to.holder))
  claim if result { @place_of(id) == to } else { identical(self, old self) }
  claim every other: Id { @has(other) == (old self).has(other) }
  claim every other: Id {
    other == id or @place_of(other) == (old self).place_of(other)
  }

  if to.holder == id or @contains(id, to.holder) { return false }
  shift = @depth_of(to.holder) + 1 - @depth_of(id)

  var spots = copy @spots
  for other, spot in @spots {
    invariant every key: Id { spots.has(key) == @spots.has(key) }
    invariant every key, was in @spots {
      is_shifted = not _rest.has(key) and @encloses(id, key)
      spots[key].place == was.place
        and spots[key].depth == was.depth + if is_shifted { shift } else { 0 }
    }

    if @contains(id, other) { spots[other].depth = spot.depth + shift }
  }

  spots[id] = Spot { place: to, depth: @depth_of(to.holder) + 1 }
  @spots = spots
  true
}

// Removes a thing along with all that it holds.
pub fn Nesting.remove(edit self, id: Id) {
  claim every other: Id {
    @has(other) == ((old self).has(other) and other != id and not (old self).encloses(id, other))
  }

  claim every other: Id {
    if @has(other) { @place_of(other) == (old self).place_of(other) }
  }

  before = copy self
  @spots.retain((other, _) => other != id and not before.contains(id, other))
}
