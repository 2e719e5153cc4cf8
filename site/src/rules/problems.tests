import ./exploring { explore }
import ./helpers { add_door, dark_hall, hall, top_of }
import ./locked_worlds { row_of_knots }
import ./model { Model }
import ./obstacles { Obstacle }
import ./random_worlds { random_puzzle, random_world, with_keys_stowed }
import ./thing { Thing }
import ./world { World, inside, player }

fn problems_in(world: World) -> List<Problem> { find_problems(explore(world)) }

// The key that each problem says is locked behind itself, or none for a problem of another kind.
fn blamed_keys(world: World) -> List<Id?> {
  problems_in(world).map(it => if it is :key_behind_itself(key, _) { key } else { none })
}

fn add_box(edit world: World, key: Id?, room: Id = hall) -> Id {
  world.add(Thing { name: "box", lid: :locked, key, is_fixed: true }, inside(room))
}

test "a key is caught inside its own box, but not on top of it" {
  var world = World("hall")
  key = world.add(Thing { name: "key" }, inside(hall))
  box = add_box(edit world, key)
  world.move(key, top_of(box))
  expect problems_in(world).is_empty()
  world.move(key, inside(box))
  expect problems_in(world) == [:key_behind_itself(key, [box])]
  world.move(player, inside(box))
  world.replace(key, Thing { name: "key", is_glowing: true })
  expect problems_in(world).is_empty()
}

test "two keys in each other's boxes are caught, even in a room that has no door yet" {
  var world = World("hall")
  attic = world.add(Thing { name: "attic", kind: :room }, none)
  red_key = world.add(Thing { name: "red key" }, inside(hall))
  blue_key = world.add(Thing { name: "blue key" }, inside(hall))
  red_box = add_box(edit world, red_key, room: attic)
  blue_box = add_box(edit world, blue_key, room: attic)
  world.move(red_key, inside(blue_box))
  world.move(blue_key, inside(red_box))

  expect problems_in(world) == [
    :key_behind_itself(red_key, [red_box, blue_box]),
    :key_behind_itself(blue_key, [blue_box, red_box]),
    :no_way_in(attic),
  ]
}

test "a key is caught behind its own door, unless there's another way round" {
  var world = World("hall")
  yard = world.add(Thing { name: "yard", kind: :room, is_glowing: true }, none)
  key = world.add(Thing { name: "key" }, inside(yard))
  door = add_door(edit world, "door", hall, yard, key: key)
  expect problems_in(world) == [:key_behind_itself(key, [door])]
  expect obstacle(explore(world), key) == Obstacle.lock(door)
  _ = add_door(edit world, "gate", yard, hall)
  expect problems_in(world).is_empty()
}

test "two keys are caught when each is behind both of their doors" {
  var world = World("hall")
  porch = world.add(Thing { name: "porch", kind: :room, is_glowing: true }, none)
  yard = world.add(Thing { name: "yard", kind: :room, is_glowing: true }, none)
  door_key = world.add(Thing { name: "door key" }, inside(yard))
  gate_key = world.add(Thing { name: "gate key" }, inside(yard))
  door = add_door(edit world, "door", hall, porch, key: door_key)
  gate = add_door(edit world, "gate", porch, yard, key: gate_key)
  expect blamed_keys(world) == [some(door_key), some(gate_key)]
  expect obstacle(explore(world), gate) == Obstacle.lock(door)
}

test "a key is caught in the dark, when the only lamp is in the box that it opens" {
  var world = World("hall")
  cellar = world.add(Thing { name: "cellar", kind: :room }, none)
  _ = add_door(edit world, "door", hall, cellar)
  key = world.add(Thing { name: "key" }, inside(cellar))
  box = add_box(edit world, key)
  _ = world.add(Thing { name: "lamp", is_glowing: true }, inside(box))
  expect problems_in(world) == [:key_behind_itself(key, [box]), :no_light(cellar)]
}

test "two keys are caught in the dark, when it takes both to get at the only lamp" {
  var world = World("hall")
  cellar = world.add(Thing { name: "cellar", kind: :room }, none)
  _ = add_door(edit world, "door", hall, cellar)
  outer_key = world.add(Thing { name: "outer key" }, inside(cellar))
  inner_key = world.add(Thing { name: "inner key" }, inside(cellar))
  outer = add_box(edit world, outer_key)
  inner = add_box(edit world, inner_key)
  world.move(inner, inside(outer))
  _ = world.add(Thing { name: "lamp", is_glowing: true }, inside(inner))

  expect problems_in(world) == [
    :key_behind_itself(outer_key, [outer]),
    :key_behind_itself(inner_key, [inner]),
    :no_light(cellar),
  ]
}

test "a key is caught when the player begins in the dark on the box that has the only lamp" {
  var world = dark_hall()
  key = world.add(Thing { name: "key" }, inside(hall))
  box = add_box(edit world, key)
  _ = world.add(Thing { name: "lamp", is_glowing: true }, inside(box))
  world.move(player, top_of(box))
  expect problems_in(world) == [:key_behind_itself(key, [box]), :no_light(hall)]
}

test "two keys are caught when one's box would be lost in the dark on the way to it" {
  var world = dark_hall()
  porch = world.add(Thing { name: "porch", kind: :room }, none)
  yard = world.add(Thing { name: "yard", kind: :room, is_glowing: true }, none)
  door_key = world.add(Thing { name: "door key" }, inside(hall))
  box_key = world.add(Thing { name: "box key" }, inside(yard))
  door = add_door(edit world, "door", hall, porch, key: door_key)
  gate = world.add(Thing { name: "gate", kind: :door, lid: :locked, leads_to: yard }, inside(porch))
  box = add_box(edit world, box_key)
  _ = world.add(Thing { name: "lamp", is_glowing: true }, inside(box))
  world.move(player, top_of(box))

  // This key only waits for the other two.
  _ = add_box(edit world, world.add(Thing { name: "spare key" }, inside(hall)))

  expect problems_in(world) == [
    :key_behind_itself(door_key, [door, box]),
    :no_key(gate),
    :key_behind_itself(box_key, [box, door]),
    :no_light(hall),
  ]
}

test "every key is caught when there's a choice of doors at each step, and all are beyond" {
  var world = World("hall")
  porch = world.add(Thing { name: "porch", kind: :room, is_glowing: true }, none)
  yard = world.add(Thing { name: "yard", kind: :room, is_glowing: each(true, false) }, none)
  var keys = List<Id>()
  for (near, far) in [(hall, porch), (hall, porch), (porch, yard), (porch, yard)] {
    key = world.add(Thing { name: "key" }, inside(yard))
    _ = add_door(edit world, "door", near, far, key: key)
    keys.push(key)
  }

  expect blamed_keys(world) == keys.map(key => some(key))
}

test "in a row of 39 knots, each key is named with just its own door" {
  set_time_limit(2m)
  world = row_of_knots(40)
  expect problems_in(world)
    == world.all_of(:door).map(door => Problem.key_behind_itself(door - 1, [door]))
}

test "a key isn't blamed for its own door when there's a way round, though neither is in reach" {
  var world = World("hall")
  porch = world.add(Thing { name: "porch", kind: :room, is_glowing: true }, none)
  yard = world.add(Thing { name: "yard", kind: :room, is_glowing: true }, none)
  hatch =
    world.add(Thing { name: "hatch", kind: :door, lid: :locked, leads_to: porch }, inside(hall))
  _ = add_door(edit world, "door", porch, yard, key: world.add(Thing { name: "key" }, inside(yard)))
  _ = add_door(edit world, "gate", porch, yard)
  expect problems_in(world) == [:no_key(hatch)]
}

test "a key that's only behind some other problem isn't blamed" {
  var world = World("hall")
  safe = add_box(edit world, none)
  _ = add_box(edit world, world.add(Thing { name: "key" }, inside(safe)))
  statue = world.add(Thing { name: "statue", is_fixed: true }, inside(hall))
  altar = add_box(edit world, statue)
  expect problems_in(world) == [:no_key(safe), :uncarriable_key(statue, altar)]
}

test "a key that the player is locked in with no way to pick it up is reported" {
  var world = World("hall")
  key = world.add(Thing { name: "huge key" }, inside(hall))
  cage = world.add(Thing { name: "cage", lid: :locked, key }, top_of(key))
  world.move(player, inside(cage))
  expect problems_in(world) == [:uncarriable_key(key, cage)]
}

test "a key that's lost in the dark on stepping off it is reported" {
  var world = dark_hall()
  key = world.add(Thing { name: "flagstone" }, inside(hall))
  _ = add_door(
    edit world,
    "door",
    hall,
    world.add(Thing { name: "yard", kind: :room }, none),
    key: key,
  )
  world.move(player, top_of(key))
  expect problems_in(world) == [:no_light(hall)]
}

test "whenever something is out of reach for good, a problem says why" (seed: u64) {
  check_problems(random_world(seed))
  check_problems(random_puzzle(seed))
  check_problems(with_keys_stowed(random_puzzle(seed), seed))
}

fn check_problems(world: World) {
  explored = explore(world)
  found = find_problems(explored)
  if world.ids.any(id => id != player and not explored.has_reached(id)) {
    expect not found.is_empty()
  }

  for problem in found {
    :key_behind_itself(key, locks) = problem else continue
    expect not explored.has_reached(key) and world.key_of(locks[0]) == key
  }
}

test "each lock that can't be turned, and each room that's cut off, is named" (seed: u64) {
  set_time_limit(2m)
  for world in [
    random_world(seed),
    random_puzzle(seed),
    with_keys_stowed(random_world(seed), seed),
  ] {
    model = Model(world)
    found = problems_in(world)
    with_no_locks = model.with_a_halo().reached_by_picking(_ => true)
    for id, item in model.items {
      expect found.has(:no_way_in(id)) == (item.kind == :room and not with_no_locks.has(id))
      expect found.has(:no_key(id)) == (item.lid == :locked and item.key is none)

      key = item.key else continue
      is_stuck = model.items[key].is_fixed and not model.is_in_hand(key)
      is_out_of_hand = is_stuck or (model.holds(key, player) and not model.reached().has(key))
      if item.lid == :locked and is_out_of_hand { expect found.has(:uncarriable_key(key, id)) }
      if found.has(:uncarriable_key(key, id)) {
        expect item.lid == :locked and not model.search_forward().held.has(key)
      }
    }
  }
}

test "darkness is blamed if a light would put more in reach, and only if one would help" (
  seed: u64,
) {
  for world in [random_world(seed), random_puzzle(seed)] {
    as_it_is = Model(world).search_forward()
    with_light = Model(world).with_a_halo().search_forward()
    is_blamed = problems_in(world).any(problem => problem is :no_light(_))
    if with_light.touched != as_it_is.touched { expect is_blamed }
    if with_light == as_it_is { expect not is_blamed }
  }
}
