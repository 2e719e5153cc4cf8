import ./actions { options }
import ./helpers { add_door, hall, names, top_of, under }
import ./senses { touchable }
import ./thing { Thing }
import ./world { inside, player }

test "a lock only turns for its own key, once that's in hand" {
  var world = World("hall")
  key = world.add(Thing { name: "key" }, inside(hall))
  spoon = world.add(Thing { name: "spoon" }, inside(player))
  chest = world.add(Thing { name: "chest", lid: :locked, key }, inside(hall))

  var played = Playthrough(world)
  expect not played.attempt(:open(chest))
  expect not played.attempt(:unlock(chest, key)) and not played.attempt(:unlock(chest, spoon))
  expect played.attempt(:pick_up(key)) and played.attempt(:unlock(chest, key))
  expect options(played.now, chest) == [:open(chest), :lock(chest, key), :pick_up(chest)]
  expect played.attempt(:drop(key)) and not played.attempt(:lock(chest, key))
}

test "picking up a rug takes what's on it, and leaves what's under it" {
  var world = World("hall")
  rug = world.add(Thing { name: "rug" }, inside(hall))
  cat = world.add(Thing { name: "cat" }, top_of(rug))
  coin = world.add(Thing { name: "coin" }, under(rug))

  now = replay(world, [:pick_up(rug)]).now
  expect now.contains(player, cat) and now.place_of(coin) == inside(hall)
  expect names(now, touchable(now)) == ["rug", "cat", "coin"]
}

test "the player has to get out of a crate to leave the room, and can come back" {
  var world = World("hall")
  yard = world.add(Thing { name: "yard", kind: :room }, none)
  door = add_door(edit world, "door", hall, yard)
  crate = world.add(Thing { name: "crate", lid: :closed }, inside(hall))
  world.move(player, inside(crate))

  var played = Playthrough(world)
  expect options(played.now, crate) == [:open(crate)] and options(played.now, door).is_empty()
  expect played.attempt(:open(crate)) and played.attempt(:open(door))
  expect not played.attempt(:go_through(door)) and not played.attempt(:pick_up(crate))
  expect played.attempt(:climb_out(crate)) and played.attempt(:go_through(door))
  expect played.now.room_of(player) == yard
  expect played.attempt(:go_through(door)) and played.now.room_of(player) == hall
}

test "a replay stops at the first step that can't be taken" {
  var world = World("hall")
  cup = world.add(Thing { name: "cup" }, inside(hall))
  expect replay(world, [:pick_up(cup), :open(99), :drop(cup)]).steps == [:pick_up(cup)]
}
