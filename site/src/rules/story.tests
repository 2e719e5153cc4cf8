import random
import ./helpers { add_door, hall, top_of }
import ./model { Model }
import ./random_worlds { random_puzzle }
import ./world { inside, player }

const key = 2
const chest = 3
const coin = 4

// The player has taken the key, opened the chest with it, and taken the coin.
fn played_story() -> Story {
  var start = World("hall")
  _ = start.add(Thing { name: "key" }, inside(hall))
  _ = start.add(Thing { name: "chest", lid: :locked, key }, inside(hall))
  _ = start.add(Thing { name: "coin" }, inside(chest))
  Story {
    title: "",
    start,
    moves: [:pick_up(key), :unlock(chest, key), :open(chest), :pick_up(coin)],
  }
}

test "an edit that doesn't get in the way keeps the moves" {
  var story = played_story()
  story.edit_thing(chest, it => it.name = "trunk")
  _ = story.add(Thing { name: "map" }, inside(chest))
  expect story.moves.size == 4 and story.now().at(chest).name == "trunk"
  expect story.start.is_locked(chest)
}

test "moves that no longer work are taken back" {
  var story = played_story()
  story.edit_thing(chest, it => it.key = coin)
  expect story.moves == [:pick_up(key)]
  story.remove(key)
  expect story.moves.is_empty()
}

test "moves that would hide an edit are taken back" {
  var story = played_story()
  story.move(coin, top_of(chest))
  expect story.moves.size == 3 and story.now().place_of(coin) == top_of(chest)
  story.edit_thing(chest, it => it.lid = :locked)
  expect story.moves == [:pick_up(key)] and story.now().is_locked(chest)
}

test "a story can start from where it has been played to" {
  var story = played_story()
  story.start_here()
  expect story.moves.is_empty() and story.start.is_in_hand(coin)
}

test "deleting a chest leaves what was in it, including the player" {
  var story = played_story()
  story.move(player, inside(chest))
  story.remove(chest)
  expect story.now().place_of(coin) == inside(hall) and story.now().place_of(player) == inside(hall)
}

test "a door that's moved to the room it leads to then leads back" {
  var story = played_story()
  yard = story.add(Thing { name: "yard", kind: :room }, none)
  door = add_door(edit story.start, "door", hall, yard)
  story.move(door, inside(yard))
  expect story.now().far_side(door) == hall
}

test "any moves read back from a file, and can be played again" (seed: u64) {
  var rng = random.new(seed), story = Story { title: "", start: random_puzzle(seed) }
  var model = Model(story.start)
  for _ in 0..20 {
    step = rng.choice(model.actions()) else break
    expect story.play(step)
    model = model.after(step)
  }

  saved = json.decode<Story>(json.encode(story))
  expect saved == story and Model(saved.now()) == model
}

test "deleting what something was put in takes the put back" {
  var story = played_story()
  bowl = story.add(Thing { name: "bowl", takes_in: true }, inside(hall))
  expect story.play(:put_away(coin, inside(bowl)))
  story.remove(bowl)
  expect story.moves.size == 4 and story.now().is_in_hand(coin)
}

test "all that a room's deletion takes from elsewhere is listed, in the order it was added" (
  seed: u64,
) {
  var rng = random.new(seed), story = Story { title: "", start: random_puzzle(seed) }
  for id in rng.sample(story.start.ids, 6) { story.start.reorder(id, none) }
  for id in story.start.all_of(:door) { story.edit_thing(id, it => it.lid = :lidless) }

  var model = Model(story.start)
  for _ in 0..30 {
    step = rng.choice(model.actions()) else break
    expect story.play(step)
    model = model.after(step)
  }

  for room in story.start.all_of(:room).filter(it => it != story.start.room_of(player)) {
    var after = copy story
    after.remove(room)
    expect story.carried_out_of(room) == model.ids()
      .filter(id => not after.start.has(id) and id != room and not model.holds(room, id))
  }
}
