// Getting at what's under a thing, and getting out from under one.
import test_tabs
import ./helpers { buttons_for, last_move, open_world, route_to, steps, tile, verdicts }
import ./rules/helpers as builders { hall, top_of, under }
import ./rules/thing { Thing }
import ./rules/world { World, inside, player }

with test_tabs

test "a rug is looked under by a player who is on it, and lifted by one who is beside it" {
  var world = World("hall")
  rug = world.add(Thing { name: "rug" }, inside(hall))
  chair = world.add(Thing { name: "chair" }, top_of(rug))
  _ = world.add(Thing { name: "key" }, under(rug))
  (place, step) = each(
    (top_of(rug), "Look under the rug"),
    (top_of(chair), "Look under the rug"),
    (inside(hall), "Lift the rug"),
  )
  world.move(player, place)
  tab = open_world(world)
  expect buttons_for(tab, "rug")[0] == step
  tab.click(tile("key"))
  expect steps(tab) == [step]
  tab.click("One step")
  expect last_move(tab) == "Move 1 › {step}"
}

test "a player who's under a bed senses the bed, and has to reach out for the rest" {
  var world = World("hall")
  world.move(player, under(world.add(Thing { name: "bed" }, inside(hall))))
  _ = world.add(Thing { name: "candle", is_glowing: true }, inside(player))
  _ = world.add(Thing { name: "cup" }, inside(hall))
  tab = open_world(world)
  expect route_to(tab, "cup") == ["Reach out from under the bed"]
  expect verdicts(tab) == [
    "Can’t see: the player is under the bed",
    "Can’t touch: the player is under the bed",
    "Can’t carry: out of reach",
  ]

  tab.click(tile("bed"))
  expect verdicts(tab) == ["Can see", "Can touch", "Can’t carry: it holds the player"]
}
