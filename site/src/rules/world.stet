// A story world at one moment: its things, and where each of them is.
import json { Json }
import unicode
import ./nesting { Id, Nesting, Place }
import ./thing { Kind, Thing, can_hold }

pub const player: Id = 0

// Every route and problem is worked out afresh at each change but typing, and at this size that can
// take a second or more.
pub const max_things = 200

pub type Refusal = contains_itself | does_not_fit | holds_the_player | too_many

pub type World {
  pub readonly things: Map<Id, Thing>,
  pub readonly nesting: Nesting,
  // Every thing, in the order that the writer has put them.
  pub readonly ids: List<Id>,
  // An id is never used twice, so a lock can't come to fit some new thing by accident.
  pub readonly next_id: Id,
}
  claim @things.has(player) and @ids.size <= max_things
  claim every id, thing in @things { (thing.kind == :player) == (id == player) and id < @next_id }
  claim every id, _ in @nesting.spots { @things.has(id) }
  // allow(slow-guard): There are at most `max_things` ids.
  claim every id, _ in @things { @nesting.has(id) and @ids.count(other => other == id) == 1 }
  claim every id in @ids { @things.has(id) }
  // Everything but a room has a location, which is a thing that can hold it.
  claim every id, thing in @things { fits(@things, thing.kind, @nesting.place_of(id)) }

pub World is Json

fn fits(things: Map<Id, Thing>, kind: Kind, place: Place?) -> Bool {
  some(at) = place else return kind == :room
  things.get(at.holder) is some(holder) and can_hold(holder.kind, at.relation, kind)
}

// The rule in a writer's words, which doesn't depend on `fits` or `can_hold`.
pub proof fn everything_has_one_location(world: World, id: Id) {
  require world.has(id)
  claim match world.place_of(id) {
    some(place) => world.at(id).kind != :room and world.has(place.holder)
    none => world.at(id).kind == :room
  }
}

pub fn inside(holder: Id) -> Place { Place { holder, relation: :inside } }

// A world of one lit room, with the player in it.
pub fn World.new(room_name: Str) -> World {
  room = 1
  var nesting = Nesting(), things = Map<Id, Thing>()
  nesting.add(room, none)
  nesting.add(player, inside(room))
  things[room] = Thing { name: room_name, kind: :room, is_glowing: true }
  things[player] = Thing { name: "player", kind: :player }
  World { things, nesting, ids: [room, player], next_id: 2 }
}

pub fn World.has(self, id: Id) -> Bool { @things.has(id) }

pub fn World.at(self, id: Id) -> read Thing {
  require @has(id)

  @things[id]
}

// A name is kept as it's typed, so it may be blank for a while.
pub fn World.name_of(self, id: Id) -> Str {
  name = unicode.trim(@at(id).name)
  if name.is_empty() { "nameless thing" } else { name }
}

pub fn World.place_of(self, id: Id) -> Place? { @nesting.place_of(id) }

pub fn World.contains(self, outer: Id, id: Id) -> Bool { @nesting.contains(outer, id) }

pub fn World.contents(self, place: Place) -> List<Id> {
  claim every id: Id { result.has(id) == (@place_of(id) == place) }

  @ids.filter(id => @place_of(id) == place)
}

pub fn World.holds_any(self, place: Place) -> Bool {
  @nesting.spots.any((_, spot) => spot.place == place)
}

pub fn World.all_of(self, kind: Kind) -> List<Id> { @ids.filter(id => @at(id).kind == kind) }

pub fn World.is_in_hand(self, id: Id) -> Bool { @place_of(id) == inside(player) }

pub fn World.is_locked(self, id: Id) -> Bool { @things.get(id)?.lid == :locked }

// The things that are locked now.
pub fn World.locks(self) -> List<Id> { @ids.filter(id => @is_locked(id)) }

pub fn World.room_of(self, id: Id) -> Id {
  var outer = id
  while @place_of(outer) is some(place) { outer = place.holder }
  outer
}

// A key that has been deleted counts as no key.
pub fn World.key_of(self, id: Id) -> Id? {
  key = try (try @things.get(id)).key
  if @has(key) { key } else { none }
}

// The room that a door leads to from the one that it's in, unless that has been deleted.
pub fn World.far_side(self, id: Id) -> Id? {
  door = try @things.get(id)
  room = try door.leads_to
  if door.kind == :door and @things.get(room)?.kind == :room { room } else { none }
}

pub fn World.add(edit self, take thing: Thing, place: Place?) -> Id {
  claim succeeds
    == (old thing.kind != :player
      and fits(old @things, old thing.kind, place)
      and old @ids.size < max_things)
  claim if fails {
    identical(self, old self)
  } else {
    not (old self).has(result) and @place_of(result) == place
  }

  claim every other, _ in old @things {
    @has(other) and @place_of(other) == (old self).place_of(other)
  }

  if thing.kind == :player or not fits(@things, thing.kind, place) { fail Refusal.does_not_fit }
  if @ids.size == max_things { fail Refusal.too_many }
  id = @next_id
  @nesting.add(id, place)
  @things[id] = thing
  @ids.push(id)
  @next_id += 1
  id
}

pub fn World.move(edit self, id: Id, to: Place) {
  require @has(id)
  spec is_its_own = to.holder == id or (old @nesting).encloses(id, to.holder)
  claim succeeds == (fits(old @things, (old self).at(id).kind, to) and not is_its_own)
  claim if fails { identical(self, old self) } else { @place_of(id) == to }
  claim every other: Id {
    other == id or @place_of(other) == (old self).place_of(other)
  }

  claim identical(@things, old @things)

  if not fits(@things, @at(id).kind, to) { fail Refusal.does_not_fit }
  if not @nesting.move(id, to) { fail Refusal.contains_itself }
}

pub fn World.replace(edit self, id: Id, take thing: Thing) {
  require @has(id) and thing.kind == @at(id).kind

  @things[id] = thing
}

// The same world, with every name and note left blank.
pub fn World.without_words(self) -> World {
  claim identical(result.nesting, @nesting) and result.ids == @ids
  claim every id, thing in @things {
    result.things.get(id) == Thing { ..thing, name: "", note: "" }
  }

  var blank = copy self
  for id, thing in @things { blank.replace(id, Thing { ..thing, name: "", note: "" }) }
  blank
}

// Lists a thing just before another, or else last.
pub fn World.reorder(edit self, id: Id, before: Id?) {
  position = @ids.find(id) else return
  _ = @ids.remove(position)
  next = if before is some(other) { @ids.find(other) } else { none }
  @ids.insert(next else @ids.size, id)
}

// Removes a thing along with all that it holds.
pub fn World.remove(edit self, id: Id) {
  claim fails == (id == player or (old @nesting).encloses(id, player))
  claim if fails {
    identical(self, old self)
  } else {
    every other: Id {
      @has(other)
        == ((old self).has(other) and other != id and not (old @nesting).encloses(id, other))
    }
  }

  claim every other, _ in @things { @place_of(other) == (old self).place_of(other) }

  if id == player or @contains(id, player) { fail Refusal.holds_the_player }
  var nesting = copy @nesting
  nesting.remove(id)
  @things.retain((other, _) => nesting.has(other))
  @ids.retain(other => nesting.has(other))
  @nesting = nesting
}
