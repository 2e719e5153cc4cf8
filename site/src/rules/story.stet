// What a writer works on: how the world starts, and the moves that they've played from there.
//
// Playing never changes the start. An edit does, and the moves are then played again. Any that no
// longer work are taken back, and so are any that would hide the edit.
import json { Json }
import ./actions { Action, is_possible }
import ./nesting { Id, Place, Relation }
import ./playthrough { replay }
import ./thing { Thing }
import ./world { World }

pub data Story { title: Text, start: World, moves: List<Action> = [] }
pub Story is Json

pub fn Story.now(self) -> World { replay(@start, @moves).now }

pub fn Story.without_words(self) -> Story {
  Story { title: "", start: @start.without_words(), moves: @moves }
}

// Returns false if the player can't do this now.
pub fn Story.play(edit self, action: Action) -> Bool {
  claim identical(@start, old @start)
  claim result == is_possible((old self).now(), action)
  claim if result { @moves.last() == action } else { identical(self, old self) }

  played = replay(@start, @moves)
  if not is_possible(played.now, action) { return false }
  @moves = played.steps + [action]
  true
}

// Makes the world as it's been played the way that the story starts.
pub fn Story.start_here(edit self) {
  @start = @now()
  @moves.clear()
}

pub fn Story.add(edit self, take thing: Thing, place: Place?) -> Id {
  id = @start.add(thing, place)
  @take_back_until(now => now.place_of(id) == place)
  id
}

pub fn Story.move(edit self, id: Id, to: Place) {
  from = @start.room_of(id)
  @start.move(id, to)

  // A door that's moved to its own far side still joins the same two rooms.
  if @start.far_side(id) == to.holder {
    @start.replace(id, Thing { ..@start.at(id), leads_to: from })
  }

  @take_back_until(now => now.place_of(id) == to)
}

// Changes what a thing is like at the start.
pub fn Story.edit_thing(edit self, id: Id, change: fn(edit Thing)) {
  @start.replace(id, changed(@start.at(id), change))
  @take_back_until(now => changed(now.at(id), change) == now.at(id))
}

// A room takes its contents with it, and an object leaves them where it stood.
pub fn Story.remove(edit self, id: Id) {
  if @start.at(id).kind == :object and @start.place_of(id) is some(place) {
    held = Relation.all.flat_map(relation => @start.contents(Place { holder: id, relation }))
    for other in held { @start.move(other, place) }
  }

  @start.remove(id)
  @take_back_until(_ => true)
}

// The objects that start in a room and have been played out of it, in the order that they were
// added.
pub fn Story.carried_out_of(self, room: Id) -> List<Id> {
  now = @now()
  @start.all_of(:object)
    .filter(id => @start.room_of(id) == room and now.room_of(id) != room)
    .sorted()
}

fn Story.take_back_until(edit self, shows_edit: fn(World) -> Bool) {
  @moves = replay(@start, @moves).steps
  while not @moves.is_empty() and not shows_edit(@now()) { _ = @moves.pop() }
}

fn changed(thing: Thing, change: fn(edit Thing)) -> Thing {
  var draft = copy thing
  change(edit draft)
  draft
}
