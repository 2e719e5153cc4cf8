// What the page says to the writer, who unlike the player may be told of anything.
import ./description { awaited }
import ./phrases { is_or_are, listed, the }
import ./pieces { Phrase, fill, plain, quote, sentence, words }
import ../rules/actions { Action, other_side }
import ../rules/exploring { Exploration }
import ../rules/nesting { Id, Place, Relation }
import ../rules/obstacles { Hindrance, obstacle }
import ../rules/playthrough { Playthrough }
import ../rules/problems { Problem }
import ../rules/story { Story }
import ../rules/world { Refusal, World, max_things, player }

// A sentence with an underscore for each of some things. It outlasts a change to their names.
pub type Wording { pattern: Literal, things: List<Id> }

fn Wording.new(pattern: Literal, things: [Id]) -> Wording { Wording { pattern, things } }

pub fn Wording.with_names(self, world: World) -> Phrase {
  sentence(@pattern, @things.map(id => the(world, id)))
}

// An action as the player would type it, in the world where it's taken.
pub fn command(world: World, action: Action) -> Phrase {
  word_step(world, action).with_names(world)
}

pub fn commands(played: Playthrough) -> List<Phrase> {
  word_steps(played).map(step => step.with_names(played.start))
}

pub fn word_steps(played: Playthrough) -> List<Wording> {
  var again = Playthrough(played.start), said = List<Wording>()
  for step in played.steps {
    said.push(word_step(again.now, step))
    _ = again.attempt(step)
  }

  said
}

fn word_step(world: World, action: Action) -> Wording {
  match action {
    :open(id) => Wording("Open _", [id])
    :close(id) => Wording("Close _", [id])
    :unlock(id, key) => Wording("Unlock _ with _", [id, key])
    :lock(id, key) => Wording("Lock _ with _", [id, key])
    :lift(id) => Wording(lifting(world, id), [id])
    :pick_up(id) => Wording("Take _", [id])
    :drop(id) => Wording("Drop _", [id])
    :put_away(id, to) => Wording(putting(to.relation), [id, to.holder])
    :climb_in(place) => Wording(climbing_in(place.relation), [place.holder])
    :climb_out(id) => Wording(climbing_out(world), [id])
    :switch_on(id) => Wording("Switch on _", [id])
    :switch_off(id) => Wording("Switch off _", [id])
    :go_through(door) => {
      beyond = other_side(world, door, world.room_of(player)) else panic("the action is possible")
      Wording("Go through _ to _", [door, beyond])
    }
  }
}

table putting(relation: Relation) -> Literal {
  :inside => "Put _ in _"
  :on     => "Put _ on _"
  :under  => "Put _ under _"
}

fn lifting(world: World, id: Id) -> Literal {
  if world.place_of(player) == Place { holder: id, relation: :under } {
    return "Reach out from under _"
  }

  if not world.at(id).is_fixed and not is_in_or_on(world, player, id) { return "Lift _" }
  if world.at(id).is_transparent { "Reach under _" } else { "Look under _" }
}

// Directly, or by way of other things.
fn is_in_or_on(world: World, id: Id, outer: Id) -> Bool {
  place = world.place_of(id) else return false
  if place.holder == outer {
    place.relation != :under
  } else {
    is_in_or_on(world, place.holder, outer)
  }
}

table climbing_in(relation: Relation) -> Literal {
  :inside => "Climb into _"
  :on     => "Climb onto _"
  :under  => "Crawl under _"
}

fn climbing_out(world: World) -> Literal {
  match world.place_of(player)?.relation {
    some(:on) => "Get off _"
    some(:under) => "Crawl out from under _"
    else => "Climb out of _"
  }
}

pub fn explain_hindrance(world: World, hindrance: Hindrance) -> Phrase {
  match hindrance {
    :elsewhere(room) => fill("away in _", [the(world, room)])
    :shut_in(place) => fill("the player is _", [shut(world, place)])
    :shut_away(place) => shut(world, place)
    :darkness => words("too dark")
  }
}

fn shut(world: World, place: Place) -> Phrase {
  holder = the(world, place.holder)
  if place.relation == :under { return fill("under _", [holder]) }
  fill(if world.is_locked(place.holder) { "locked in _" } else { "shut in _" }, [holder])
}

// Follows what keeps a thing out of reach from lock to key, until it comes to the cause.
pub fn word_dead_end(explored: Exploration, target: Id) -> List<Wording> {
  world = explored.played.now
  var said = List<Wording>(), wanted = target, met = Set.of([target])
  loop {
    lock = match obstacle(explored, wanted) {
      some(:lock(lock)) => lock
      some(:no_way_in(room)) => return said + [no_way_in(room)]
      some(:no_light(room)) => return said + [no_light(room)]
      none => return said + [Wording("The player can’t pick up _.", [wanted])]
    }

    key = world.key_of(lock)
      else return said
        + [Wording("The way to _ is barred by _, which no key fits.", [wanted, lock])]
    said.push(Wording("The way to _ is barred by _, which takes _.", [wanted, lock, key]))
    if met.has(key) { return said + [Wording("So _ can never be had.", [key])] }

    met.add(key)
    wanted = key
  }
}

fn no_way_in(room: Id) -> Wording { Wording("No doors lead the player to _.", [room]) }

fn no_light(room: Id) -> Wording {
  Wording("There are things in _ that no light can be brought to.", [room])
}

pub fn explain_problem(world: World, problem: Problem) -> Phrase {
  match problem {
    :key_behind_itself(key, locks) => explain_self_locked(world, key, locks)
    :no_key(lock) =>
      sentence("_ _ locked, and no key fits.", [the(world, lock), is_or_are(world, [lock])])
    :uncarriable_key(key, lock) =>
      sentence("The player can’t pick up _ to unlock _.", [the(world, key), the(world, lock)])
    :no_way_in(room) => no_way_in(room).with_names(world)
    :no_light(room) => no_light(room).with_names(world)
  }
}

fn explain_self_locked(world: World, key: Id, locks: [Id]) -> Phrase {
  it = the(world, key)
  own_lock = the(world, locks[0])
  if locks.size == 1 {
    return sentence("Getting _ means unlocking _, which takes that very key.", [it, own_lock])
  }

  every_lock = listed(locks.map(lock => the(world, lock)))
  sentence("Getting _ means unlocking _, and _ takes that very key.", [it, every_lock, own_lock])
}

pub fn explain_held_back(world: World, said: Phrase) -> Phrase {
  // A name is only said once, even if several things have it.
  names = Map.of(awaited(world, said).map(id => the(world, id)), name => (plain(name), name))
  parts: List<Phrase> = [[quote(plain(said).trim())], listed(names.values())]
  fill("“_” is held back, as the player can’t perceive _.", parts)
}

// `story` is as it was before the deletion.
pub fn explain_deletion(story: Story, id: Id) -> Phrase {
  it = the(story.start, id)
  if story.start.at(id).kind != :room { return fill("Deleted _.", [it]) }
  said = fill("Deleted _, and all that was in it.", [it])
  carried = story.carried_out_of(id).map(object => the(story.start, object))
  if carried.is_empty() { return said }
  said + fill(" That includes _, which had been carried out.", [listed(carried)])
}

pub fn explain_refusal(refusal: Refusal) -> Text {
  match refusal {
    :contains_itself =>
      "Nothing can go in, on or under itself, or anything that it holds at the start."
    :does_not_fit => "That can’t go there. Rooms stand alone, doors go in rooms, and all else goes in a room or with an object."
    :holds_the_player =>
      "The story starts with the player in there. Place them somewhere else first."
    :too_many => "A story can have {max_things} things at most."
  }
}
