// Getting at what's under a thing, and getting out from under one.
import test_tabs
import ./helpers { buttons_for, last_move, open_world, steps, tile }
import ./rules/helpers as builders { hall, top_of, under }
import ./rules/thing { Thing }
import ./rules/world { World, inside, player }

with test_tabs

test "a rug is looked under by a player who is on it, and lifted by one who is beside it" {
  var world = World("hall")
  rug = world.add(Thing { name: "rug" }, inside(hall))
  chair = world.add(Thing { name: "chair" }, top_of(rug))
  _ = world.add(Thing { name: "key" }, under(rug))
  (place, step) = each(
    (top_of(rug), "Look under the rug"),
    (top_of(chair), "Look under the rug"),
    (inside(hall), "Lift the rug"),
  )
  world.move(player, place)
  tab = open_world(world)
  expect buttons_for(tab, "rug")[0] == step
  tab.click(tile("key"))
  expect steps(tab) == [step]
  tab.click("One step")
  expect last_move(tab) == "Move 1 › {step}"
}
