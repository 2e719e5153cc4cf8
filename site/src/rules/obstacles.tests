import ./helpers { dark_hall, hall, under }
import ./random_worlds { random_world }
import ./thing { Thing }
import ./world { inside }

test "the hindrance is the barrier that's nearest the player" {
  var world = World("hall")
  case = world.add(Thing { name: "case", lid: :closed, is_transparent: true }, inside(hall))
  cloth = world.add(Thing { name: "cloth" }, inside(case))
  ring = world.add(Thing { name: "ring" }, under(cloth))
  expect hindrance(world, ring, :sight) == Hindrance.shut_away(under(cloth))
  expect hindrance(world, ring, :touch) == Hindrance.shut_away(inside(case))

  cup = world.add(Thing { name: "cup" }, inside(hall))
  world.move(player, inside(case))
  expect hindrance(world, cup, :sight) is none
  expect hindrance(world, cup, :touch) == Hindrance.shut_in(inside(case))
}

test "darkness is only blamed for what's otherwise in the open" {
  var world = dark_hall()
  cup = world.add(Thing { name: "cup" }, inside(hall))
  yard = world.add(Thing { name: "yard", kind: :room }, none)
  pump = world.add(Thing { name: "pump" }, inside(yard))
  expect hindrance(world, cup, :sight) == Hindrance.darkness
  expect hindrance(world, pump, :sight) == Hindrance.elsewhere(yard)
}

test "all that can't be sensed has a hindrance" (seed: u64) {
  world = random_world(seed)
  for id in world.ids {
    expect (hindrance(world, id, :sight) is none) == can_see(world, id)
    expect (hindrance(world, id, :touch) is none) == can_touch(world, id)
  }
}
