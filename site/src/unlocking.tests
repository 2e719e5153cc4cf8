// Locking and unlocking, with a key that's in hand, in a bag or on a ring.
import test_tabs { css, wait }
import ./helpers {
  buttons_for, checks, description, drawn, entry, last_move, open_world, play, route_to, tile,
}
import ./rules/helpers as builders { add_door, dark_hall, hall, top_of, under }
import ./rules/thing { Thing }
import ./rules/world { World, inside, player }

with test_tabs

const bag = 2
const key = 3
const unlock_and_open: List<Text> = ["Unlock the chest with the key", "Open the chest"]

// The player holds an open bag with the key in it, beside a locked chest that has a coin.
fn bag_and_chest() -> World {
  var world = World("hall")
  _ = world.add(Thing { name: "bag", lid: :open }, inside(player))
  _ = world.add(Thing { name: "key" }, inside(bag))
  chest = world.add(Thing { name: "chest", lid: :locked, key, is_fixed: true }, inside(hall))
  _ = world.add(Thing { name: "coin" }, inside(chest))
  world
}

test "a key in a carried bag unlocks and locks, and stays in the bag" {
  tab = open_world(bag_and_chest())
  expect buttons_for(tab, "chest") == ["Unlock the chest with the key"]
  expect route_to(tab, "coin") == unlock_and_open
  tab.click("Play")
  wait(2s)
  expect description(tab).last() == "You are carrying an open bag. In the bag is a key."
  play(tab, "chest", "Close the chest")
  expect buttons_for(tab, "chest") == ["Open the chest", "Lock the chest with the key"]
  play(tab, "chest", "Lock the chest with the key")
  expect buttons_for(tab, "chest") == ["Unlock the chest with the key"]
  expect drawn(tab, "inside", "bag") == ["key"]
}

test "the keys on a ring each turn their own lock, until the ring is dropped" {
  var world = World("hall")
  ring = world.add(Thing { name: "ring" }, inside(player))
  brass_key = world.add(Thing { name: "brass key" }, top_of(ring))
  iron_key = world.add(Thing { name: "iron key" }, top_of(ring))
  yard = world.add(Thing { name: "yard", kind: :room, is_glowing: true }, none)
  _ = add_door(edit world, "gate", hall, yard, key: brass_key)
  safe =
    world.add(Thing { name: "safe", lid: :locked, key: iron_key, is_fixed: true }, inside(yard))
  _ = world.add(Thing { name: "coin" }, inside(safe))
  tab = open_world(world)
  expect route_to(tab, "coin") == [
    "Unlock the gate with the brass key",
    "Open the gate",
    "Go through the gate to the yard",
    "Unlock the safe with the iron key",
    "Open the safe",
  ]

  play(tab, "ring", "Drop the ring")
  tab.click(entry("gate"))
  expect tab.count(css(".options > button")) == 0
}

test "a key in a purse within a bag unlocks a gate in the dark" {
  var world = dark_hall()
  _ = world.add(Thing { name: "bag", lid: :open }, inside(player))
  _ = world.add(Thing { name: "key" }, inside(bag))
  world.move(key, inside(world.add(Thing { name: "purse", lid: :open }, inside(bag))))
  yard = world.add(Thing { name: "yard", kind: :room, is_glowing: true }, none)
  _ = add_door(edit world, "gate", hall, yard, key: key)
  expect route_to(open_world(world), "yard")
    == ["Unlock the gate with the key", "Open the gate", "Go through the gate to the yard"]
}

test "a key in a bag on the floor has to be picked up, unless the bag is" {
  var world = bag_and_chest()
  world.move(bag, inside(hall))
  tab = open_world(world)
  expect buttons_for(tab, "chest").is_empty()
  expect route_to(tab, "coin") == ["Take the key"] + unlock_and_open
  play(tab, "bag", "Take the bag")
  expect route_to(tab, "coin") == unlock_and_open
}

test "moves that used a key from its bag outlast a reload, but not the bag's being moved" {
  var world = bag_and_chest()
  world.move(key, inside(player))
  tab = open_world(world)
  play(tab, "key", "Put the key in the bag")
  expect route_to(tab, "coin") == unlock_and_open
  tab.click("Play")
  wait(2s)
  tab.reload()
  expect last_move(tab) == "Move 3 › Open the chest"

  tab.click(tile("bag"))
  tab.type("Holder", "hall")
  expect tab.is_visible("Took back 2 moves to make that change.")
  expect drawn(tab, "inside", "bag") == ["key"] and drawn(tab, "inside", "player").is_empty()
}

test "a fixed key doesn't work from a bag, but does from the hand" {
  var world = bag_and_chest()
  world.replace(key, Thing { name: "key", is_fixed: true })
  tab = open_world(world)
  expect buttons_for(tab, "chest").is_empty()
  expect tab.texts(css(".checks li p")) == ["The player can’t pick up the key to unlock the chest."]
  world.move(key, inside(player))
  expect route_to(open_world(world), "coin") == unlock_and_open
}

test "a key doesn't work through a shut bag, even a clear one, or from under a cover" {
  var world = bag_and_chest()
  is_covered = each(false, true)
  if is_covered {
    world.move(key, under(world.add(Thing { name: "cloth" }, inside(bag))))
  } else {
    world.replace(bag, Thing { name: "bag", lid: :closed, is_transparent: each(false, true) })
  }

  tab = open_world(world)
  expect buttons_for(tab, "chest").is_empty()
  expect route_to(tab, "coin")
    == [if is_covered { "Lift the cloth" } else { "Open the bag" }] + unlock_and_open
}

test "a carried bag is neither locked nor unlocked by the key that's in it" {
  var world = bag_and_chest()
  world.replace(bag, Thing { name: "bag", lid: :closed, key })
  expect buttons_for(open_world(world), "bag") == ["Open the bag", "Drop the bag"]

  world.replace(bag, Thing { name: "bag", lid: :locked, key })
  tab = open_world(world)
  expect buttons_for(tab, "bag") == ["Drop the bag"]
  expect checks(tab)[1] == "Getting the key means unlocking the bag, which takes that very key."
}
