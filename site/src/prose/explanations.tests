import ./phrases { plain }
import ../examples { Example }
import ../rules/exploring { explore }
import ../rules/helpers { hall, under }
import ../rules/problems { find_problems }
import ../rules/random_worlds { random_world }
import ../rules/route { route }
import ../rules/thing { Thing }
import ../rules/world { inside }

fn named(world: World, name: Str) -> Id {
  world.ids.first_where(id => world.name_of(id) == name) else panic("no {name}")
}

fn route_to(world: World, name: Str) -> List<Text> {
  found = route(world, explore(world), named(world, name)) else panic("no route")
  commands(found).map(it => plain(it))
}

test "the conjuror's escape reads as commands" {
  expect route_to(Example.conjuror.story().start, "roses") == [
    "Open the purse",
    "Take the hairpin",
    "Unlock the trunk with the hairpin",
    "Open the trunk",
    "Climb out of the trunk",
    "Open the glass tank",
    "Climb out of the glass tank",
    "Lift the rabbit",
    "Take the stage key",
    "Unlock the stage door with the stage key",
    "Open the stage door",
    "Go through the stage door to the dressing room",
  ]
}

test "a bed is looked under from outside, and reached out from underneath" {
  var world = World("hall")
  bed = world.add(Thing { name: "bed", is_fixed: true }, inside(hall))
  _ = world.add(Thing { name: "slipper" }, under(bed))
  expect route_to(world, "slipper") == ["Look under the bed"]
  world.move(player, under(bed))
  expect route_to(world, "slipper") == ["Reach out from under the bed"]
}

test "a dead end is followed round the ring of keys" {
  world = Example.smuggler.story().start
  expect explain_dead_end(explore(world), named(world, "pearls")).map(it => plain(it)) == [
    "The way to the pearls is barred by the cellar door, which takes the cellar key.",
    "The way to the cellar key is barred by the strongbox, which takes the small key.",
    "The way to the small key is barred by the cellar door, which takes the cellar key.",
    "So the cellar key can never be had.",
  ]
}

test "every dead end and problem can be put into words" (seed: u64) {
  world = random_world(seed)
  explored = explore(world)
  for id in world.ids.filter(id => id != player and not explored.has_reached(id)) {
    expect not explain_dead_end(explored, id).is_empty()
  }

  for problem in find_problems(explored) {
    expect plain(explain_problem(world, problem)).ends_with(".")
  }
}
