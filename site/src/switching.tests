// Lamps that have a switch, and how routes and problems count on them.
import test_tabs { css }
import ./helpers { all_clear, buttons_for, checks, description, open_world, play, route_to }
import ./rules/helpers as builders { add_door, hall }
import ./rules/thing { Thing }
import ./rules/world { World, inside, player }

with test_tabs

const too_dark = "There are things in the cellar that no light can be brought to."
const lantern = Thing { name: "lantern", has_switch: true }
const cellar = 2

fn hall_and_cellar() -> World {
  var world = World("hall")
  _ = world.add(Thing { name: "cellar", kind: :room }, none)
  _ = world.add(Thing { name: "arch", kind: :door, leads_to: cellar }, inside(hall))
  world
}

test "a route switches a lantern on to find a coin, but not just to enter the cellar" {
  var world = hall_and_cellar()
  _ = world.add(Thing { name: "coin" }, inside(cellar))
  _ = world.add(lantern, inside(hall))
  tab = open_world(world)
  expect description(tab)[2] == "You can see an unlit lantern." and checks(tab) == all_clear
  expect route_to(tab, "cellar") == ["Go through the arch to the cellar"]
  expect route_to(tab, "coin")
    == ["Take the lantern", "Switch on the lantern", "Go through the arch to the cellar"]

  play(tab, "lantern", "Switch on the lantern")
  expect route_to(tab, "coin") == ["Take the lantern", "Go through the arch to the cellar"]
  play(tab, "lantern", "Take the lantern")
  play(tab, "arch", "Go through the arch to the cellar")
  play(tab, "lantern", "Switch off the lantern")
  expect route_to(tab, "coin") == ["Switch on the lantern"] and checks(tab) == all_clear
  play(tab, "lantern", "Drop the lantern")
  expect buttons_for(tab, "lantern").is_empty() and checks(tab) == ["It’s too dark", too_dark]
}

test "a route switches on the lantern in hand, and doesn't go round by a candle" {
  var world = hall_and_cellar()
  _ = world.add(lantern, inside(player))
  _ = world.add(Thing { name: "coin" }, inside(cellar))
  yard = world.add(Thing { name: "yard", kind: :room, is_glowing: true }, none)
  _ = add_door(edit world, "gate", hall, yard)
  _ = world.add(Thing { name: "candle", is_glowing: true }, inside(yard))
  tab = open_world(world)
  expect route_to(tab, "coin") == ["Switch on the lantern", "Go through the arch to the cellar"]
  expect route_to(tab, "cellar") == ["Go through the arch to the cellar"]
}

test "an unlit lantern in the cellar can't be found, and isn't needed by a player with a torch" {
  var world = hall_and_cellar()
  _ = world.add(Thing { name: "coin" }, inside(cellar))
  has_torch = each(false, true)
  _ = world.add(Thing { ..lantern, is_fixed: has_torch }, inside(cellar))
  if has_torch {
    _ = world.add(Thing { name: "torch", has_switch: true }, inside(player))
  }

  tab = open_world(world)
  if has_torch {
    expect route_to(tab, "coin") == ["Switch on the torch", "Go through the arch to the cellar"]
  } else {
    expect checks(tab) == ["It’s too dark", too_dark]
  }
}

test "a key is locked behind itself by way of the only lantern, whether that's on or off" {
  var world = hall_and_cellar()
  key = world.add(Thing { name: "key" }, inside(cellar))
  case = world.add(
    Thing { name: "case", lid: :locked, key, is_fixed: true, is_transparent: true },
    inside(hall),
  )
  _ = world.add(Thing { ..lantern, is_glowing: each(false, true) }, inside(case))
  tab = open_world(world)
  expect buttons_for(tab, "lantern").is_empty()
  expect tab.texts(css(".checks li p"))
    == ["Getting the key means unlocking the case, which takes that very key.", too_dark]
}

test "a fixed lamp is switched, and an edit to its glow takes the switching back" {
  var world = World("hall")
  _ = world.add(Thing { name: "lamp", is_fixed: true, is_glowing: true }, inside(hall))
  tab = open_world(world)
  expect buttons_for(tab, "lamp").is_empty()
  tab.click("Has a switch")
  play(tab, "lamp", "Switch off the lamp")
  expect tab.attribute("Glowing", "aria-pressed") == "false"
  expect buttons_for(tab, "lamp") == ["Switch on the lamp"]
  tab.click("Glowing")
  expect tab.is_visible("Took back 1 move to make that change.")
  expect buttons_for(tab, "lamp") == ["Switch off the lamp"]
}

test "the outline and the cutaway tell an unlit lantern from a lit one, and from a rock" {
  var world = World("hall")
  _ = world.add(lantern, inside(hall))
  _ = world.add(Thing { name: "rock" }, inside(hall))
  tab = open_world(world)
  expect tab.texts(css(".entry:has([aria-label=unlit])")) == ["lantern"]
  expect tab.texts(css(".tile:has([aria-label=unlit])")) == ["lantern"]
  play(tab, "lantern", "Switch on the lantern")
  expect tab.count(css("[aria-label=unlit]")) == 0
    and tab.texts(css(".tile.glowing")) == ["lantern"]
}
