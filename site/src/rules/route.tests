import json
import ./actions { Action, options, perform }
import ./exploring { explore }
import ./helpers { add_door, hall, under }
import ./playthrough { replay }
import ./random_worlds { random_world }
import ./senses { touchable }
import ./thing { Thing }
import ./world { inside, player }

fn steps_to(world: World, target: Id) -> List<Action>? {
  route(world, explore(world), target)?.steps
}

test "a route fetches the key and a light, and opens nothing else" {
  var world = World("hall")
  cellar = world.add(Thing { name: "cellar", kind: :room }, none)
  _ = world.add(Thing { name: "biscuit tin", lid: :closed }, inside(hall))
  mat = world.add(Thing { name: "mat" }, inside(hall))
  key = world.add(Thing { name: "key" }, under(mat))
  lamp = world.add(Thing { name: "lamp", is_glowing: true }, inside(hall))
  door = add_door(edit world, "door", hall, cellar, key: key)
  wine = world.add(Thing { name: "wine" }, inside(cellar))

  expect steps_to(world, lamp) == some([])
  expect steps_to(world, wine) == some([
    :lift(mat),
    :pick_up(key),
    :pick_up(lamp),
    :unlock(door, key),
    :open(door),
    :go_through(door),
  ])
}

test "a lamp that's sealed in a glass case is carried in it" {
  var world = World("hall")
  cellar = world.add(Thing { name: "cellar", kind: :room }, none)
  case = world.add(Thing { name: "case", lid: :locked, is_transparent: true }, inside(hall))
  lamp = world.add(Thing { name: "lamp", is_glowing: true }, inside(case))
  door = add_door(edit world, "door", hall, cellar)
  wine = world.add(Thing { name: "wine" }, inside(cellar))

  expect steps_to(world, wine) == some([:pick_up(case), :open(door), :go_through(door)])
  expect steps_to(world, lamp) is none
}

test "a candle on the way is taken in place of a lamp that was found first" {
  var world = World("hall")
  stairs = world.add(Thing { name: "stairs", kind: :room }, none)
  cellar = world.add(Thing { name: "cellar", kind: :room }, none)
  box = world.add(Thing { name: "box", lid: :closed, is_fixed: true }, inside(hall))
  _ = world.add(Thing { name: "lamp", is_glowing: true }, inside(box))
  candle = world.add(Thing { name: "candle", is_glowing: true }, inside(stairs))
  door = add_door(edit world, "door", hall, stairs)
  hatch = add_door(edit world, "hatch", stairs, cellar)
  wine = world.add(Thing { name: "wine" }, inside(cellar))

  expect steps_to(world, wine)
    == some([:open(door), :go_through(door), :pick_up(candle), :open(hatch), :go_through(hatch)])
}

// Tries every action in every state that the player can get to, including the unhelpful ones.
fn ever_touchable(start: World) -> Set<Id> {
  var touched = Set<Id>(), seen = Set.of([json.encode(start)]), waiting: List<World> = [start]
  while waiting.pop() is some(world) {
    for id in touchable(world) {
      touched.add(id)
      for action in options(world, id) {
        var next = copy world
        perform(edit next, action)
        if seen.has(json.encode(next)) { continue }
        seen.add(json.encode(next))
        waiting.push(next)
      }
    }
  }

  touched
}

test "there's a route to just those things that some series of actions reaches" (seed: u64) {
  set_time_limit(2m)
  world = random_world(seed, size: 4)
  reachable = ever_touchable(world)
  for id in world.all_of(:object) + world.all_of(:door) {
    expect (steps_to(world, id) is not none) == reachable.has(id)
  }
}

test "a route can be played, ends on reaching its target, and has no step to spare" (seed: u64) {
  world = random_world(seed)
  explored = explore(world)
  for target in world.ids.filter(id => id != player) {
    found = route(world, explored, target)
    expect (found is not none) == explored.has_reached(target)
    steps = (found else continue).steps
    played = replay(world, steps)
    expect played.steps == steps and can_touch(played.now, target)

    for spared in 0..steps.size {
      expect not can_touch(replay(world, steps[..spared]).now, target)
      expect not can_touch(replay(world, steps[..spared] + steps[spared + 1..]).now, target)
    }
  }
}
