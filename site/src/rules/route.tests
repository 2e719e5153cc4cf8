import ./actions { Action }
import ./exploring { explore }
import ./helpers { add_door, dark_hall, hall, top_of, under }
import ./model { Model, Outcome }
import ./playthrough { replay }
import ./random_worlds { random_puzzle, random_world, with_keys_stowed }
import ./thing { Thing }
import ./world { inside, player }

fn steps_to(world: World, target: Id) -> List<Action>? {
  route(world, explore(world), target)?.steps
}

test "a route fetches the key and a light, and opens nothing else" {
  var world = World("hall")
  cellar = world.add(Thing { name: "cellar", kind: :room }, none)
  _ = world.add(Thing { name: "biscuit tin", lid: :closed }, inside(hall))
  mat = world.add(Thing { name: "mat" }, inside(hall))
  key = world.add(Thing { name: "key" }, under(mat))
  lamp = world.add(Thing { name: "lamp", is_glowing: true }, inside(hall))
  door = add_door(edit world, "door", hall, cellar, key: key)
  wine = world.add(Thing { name: "wine" }, inside(cellar))

  expect steps_to(world, lamp) == some([])
  expect steps_to(world, wine) == some([
    :lift(mat),
    :pick_up(key),
    :pick_up(lamp),
    :unlock(door, key),
    :open(door),
    :go_through(door),
  ])
}

test "a lamp that's sealed in a glass case is carried in it" {
  var world = World("hall")
  cellar = world.add(Thing { name: "cellar", kind: :room }, none)
  case = world.add(Thing { name: "case", lid: :locked, is_transparent: true }, inside(hall))
  lamp = world.add(Thing { name: "lamp", is_glowing: true }, inside(case))
  door = add_door(edit world, "door", hall, cellar)
  wine = world.add(Thing { name: "wine" }, inside(cellar))

  expect steps_to(world, wine) == some([:pick_up(case), :open(door), :go_through(door)])
  expect steps_to(world, lamp) is none
}

test "a candle on the way is taken in place of a lamp that was found first" {
  var world = World("hall")
  stairs = world.add(Thing { name: "stairs", kind: :room }, none)
  cellar = world.add(Thing { name: "cellar", kind: :room }, none)
  box = world.add(Thing { name: "box", lid: :closed, is_fixed: true }, inside(hall))
  _ = world.add(Thing { name: "lamp", is_glowing: true }, inside(box))
  candle = world.add(Thing { name: "candle", is_glowing: true }, inside(stairs))
  door = add_door(edit world, "door", hall, stairs)
  hatch = add_door(edit world, "hatch", stairs, cellar)
  wine = world.add(Thing { name: "wine" }, inside(cellar))

  expect steps_to(world, wine)
    == some([:open(door), :go_through(door), :pick_up(candle), :open(hatch), :go_through(hatch)])
}

test "a lantern in hand is switched on, and no lit lamp is fetched in its place" {
  var world = World("hall")
  yard = world.add(Thing { name: "yard", kind: :room, is_glowing: true }, none)
  cellar = world.add(Thing { name: "cellar", kind: :room }, none)
  lantern = world.add(Thing { name: "lantern", has_switch: true }, inside(player))
  box = world.add(Thing { name: "box", lid: :closed, is_fixed: true }, inside(hall))
  lamp = world.add(Thing { name: "lamp", is_glowing: true }, inside(box))
  _ = add_door(edit world, "gate", hall, yard)
  _ = world.add(Thing { name: "candle", is_glowing: true }, inside(yard))
  door = add_door(edit world, "door", hall, cellar)
  wine = world.add(Thing { name: "wine" }, inside(cellar))
  expect steps_to(world, wine) == some([:switch_on(lantern), :open(door), :go_through(door)])

  world.move(lantern, inside(hall))
  expect steps_to(world, wine)
    == some([:pick_up(lantern), :switch_on(lantern), :open(door), :go_through(door)])

  // With a light in hand already, there's nothing to switch on.
  world.move(lantern, inside(player))
  world.move(lamp, inside(player))
  expect steps_to(world, wine) == some([:open(door), :go_through(door)])
}

test "a lantern in hand is switched on, though the handier door is found after a candle's" {
  var world = World("hall")
  yard = world.add(Thing { name: "yard", kind: :room, is_glowing: true }, none)
  cellar = world.add(Thing { name: "cellar", kind: :room }, none)
  lantern = world.add(Thing { name: "lantern", has_switch: true }, inside(player))
  _ = add_door(edit world, "gate", hall, yard)
  _ = world.add(Thing { name: "candle", is_glowing: true }, inside(yard))
  key = world.add(Thing { name: "key" }, inside(hall))
  _ = add_door(edit world, "door", hall, cellar, key: key)
  hatch = add_door(edit world, "hatch", hall, cellar)
  wine = world.add(Thing { name: "wine" }, inside(cellar))
  expect steps_to(world, wine) == some([:switch_on(lantern), :open(hatch), :go_through(hatch)])
}

test "a player who's shut in a lamp in the dark opens it, and switches it on before leaving it" {
  var world = dark_hall()
  beacon = world.add(
    Thing { name: "beacon", lid: :closed, has_switch: true, is_fixed: true },
    inside(hall),
  )
  cellar = world.add(Thing { name: "cellar", kind: :room }, none)
  torch = world.add(Thing { name: "torch", has_switch: true }, inside(hall))
  door = add_door(edit world, "door", hall, cellar)
  wine = world.add(Thing { name: "wine" }, inside(cellar))
  world.move(player, inside(beacon))
  expect steps_to(world, wine) == some([
    :open(beacon),
    :switch_on(beacon),
    :climb_out(beacon),
    :pick_up(torch),
    :switch_on(torch),
    :open(door),
    :go_through(door),
  ])
}

test "a route takes the key itself from a bag on the floor, though the bag is a light or a key" {
  var world = World("hall")
  is_a_light = each(false, true)
  bag = world.add(Thing { name: "bag", lid: :open, is_glowing: is_a_light }, inside(hall))
  key = world.add(Thing { name: "key" }, inside(bag))
  if not is_a_light {
    _ = world.add(Thing { name: "safe", lid: :locked, key: bag }, inside(hall))
  }

  chest = world.add(Thing { name: "chest", lid: :locked, key }, inside(hall))
  coin = world.add(Thing { name: "coin" }, inside(chest))
  expect steps_to(world, coin) == some([:pick_up(key), :unlock(chest, key), :open(chest)])
}

test "a key that hangs on the lamp that a route needs anyway is left there" {
  var world = World("hall")
  cellar = world.add(Thing { name: "cellar", kind: :room }, none)
  key = world.add(Thing { name: "key" }, inside(hall))
  lamp = world.add(Thing { name: "lamp", is_glowing: true }, inside(hall))
  world.move(key, top_of(lamp))
  door = add_door(edit world, "door", hall, cellar, key: key)
  wine = world.add(Thing { name: "wine" }, inside(cellar))
  way_in: List<Action> = [:unlock(door, key), :open(door), :go_through(door)]
  expect steps_to(world, wine) == some([:pick_up(lamp)] + way_in)
  expect steps_to(world, cellar) == some([:pick_up(key)] + way_in)
}

test "a carried key works once what covered it has been taken" {
  var world = World("hall")
  bag = world.add(Thing { name: "bag", lid: :open }, inside(player))
  lamp = world.add(Thing { name: "lamp", is_glowing: true }, inside(bag))
  key = world.add(Thing { name: "key" }, under(lamp))
  chest = world.add(Thing { name: "chest", lid: :locked, key }, inside(hall))
  coin = world.add(Thing { name: "coin" }, inside(chest))
  taken = replay(world, [:pick_up(lamp)]).now
  expect taken.place_of(key) == inside(bag)
  expect steps_to(taken, coin) == some([:unlock(chest, key), :open(chest)])
}

test "a lamp that's taken isn't lifted first, for the keys that are piled under it" {
  var world = World("hall")
  brass_key = world.add(Thing { name: "brass key" }, inside(hall))
  lamp = world.add(Thing { name: "lamp", is_glowing: true }, inside(hall))
  iron_key = world.add(Thing { name: "iron key" }, under(lamp))
  world.move(brass_key, top_of(iron_key))
  cellar = world.add(Thing { name: "cellar", kind: :room }, none)
  gate = add_door(edit world, "gate", hall, cellar, key: brass_key)
  chest =
    world.add(Thing { name: "chest", lid: :locked, key: iron_key, is_fixed: true }, inside(cellar))
  coin = world.add(Thing { name: "coin" }, inside(chest))
  expect steps_to(world, coin) == some([
    :pick_up(lamp),
    :pick_up(iron_key),
    :unlock(gate, brass_key),
    :open(gate),
    :go_through(gate),
    :unlock(chest, iron_key),
    :open(chest),
  ])
}

test "no route has a step to spare where a lamp that's needed covers a key" {
  check_no_step_is_spare(with_keys_stowed(random_puzzle(9970), 9970))
}

test "a route never takes a thing just for the key that's with it" (seed: u64) {
  set_time_limit(2m)
  var world = with_keys_stowed(random_puzzle(seed), seed)

  // The explorer picks up all that glows, and with a torch in hand none of it is needed for light.
  for id in world.all_of(:object) {
    world.replace(id, Thing { ..world.at(id), is_glowing: true })
  }

  _ = world.add(Thing { name: "torch", is_glowing: true }, inside(player))
  explored = explore(world)
  for target in world.ids {
    steps = (route(world, explored, target) else continue).steps
    for step in steps {
      :pick_up(taken) = step else continue
      is_turned = steps.any(it => it is :unlock(_, key) and key == taken)
      is_worked_on = steps.any(
        it => it != step and (it.subject() == taken or world.contains(taken, it.subject()))
      )
      uncovers_a_key =
        steps.any(it => it is :unlock(_, key) and Model(world).places_around(key).has(under(taken)))
      has_the_target = taken == target or world.contains(taken, target)
      expect is_turned or is_worked_on or uncovers_a_key or has_the_target
    }
  }
}

test "a lantern in hand costs a route at most one step more if it's off" (seed: u64) {
  set_time_limit(2m)
  for world in [random_world(seed), random_puzzle(seed)] {
    var lit = copy world, unlit = copy world
    _ = lit.add(Thing { name: "lantern", is_glowing: true }, inside(player))
    _ = unlit.add(Thing { name: "lantern", has_switch: true }, inside(player))
    for target in world.ids {
      if steps_to(lit, target) is some(steps) {
        expect steps_to(unlit, target) is some(switching) and switching.size <= steps.size + 1
      }
    }
  }
}

// There's a route to just the things that the model's search touched, and the model can follow it.
fn check_routes(world: World, searched: Outcome) {
  explored = explore(world)
  for target in world.ids.filter(id => id != player) {
    found = route(world, explored, target)
    expect (found is not none) == searched.touched.has(target)

    var model = Model(world)
    for step in (found else continue).steps {
      expect model.actions().has(step)
      expect not (step is :put_away(_, _) | :climb_in(_) | :switch_off(_))
      model = model.after(step)
    }

    expect model.in_reach().has(target)
  }
}

test "there's a route to just those things that some series of actions reaches" (seed: u64) {
  set_time_limit(2m)
  world = random_world(seed, size: 5)
  searched = Model(world).search_without_stowing()
  check_routes(world, searched)

  // The larger worlds below rely on this.
  expect Model(world).search_forward() == searched
}

test "putting away and climbing in reach nothing that has no route" (seed: u64) {
  set_time_limit(2m)
  world = random_world(seed, size: 4)
  searched = Model(world).search_everything(50_000)
  forward = Model(world).search_forward()
  check_routes(world, forward)
  for id in searched.touched { expect forward.touched.has(id) }
  for id in searched.held { expect forward.held.has(id) }
}

test "in larger worlds, there's a route to just what a search reaches" (seed: u64) {
  set_time_limit(2m)
  for world in [random_world(seed, size: 10), random_puzzle(seed)] {
    check_routes(world, Model(world).search_forward())
  }
}

test "with keys in bags, there's a route to just what a search reaches" (seed: u64) {
  set_time_limit(2m)
  small = with_keys_stowed(random_world(seed, size: 4), seed)
  check_routes(small, Model(small).search_without_stowing())
  large = with_keys_stowed(random_puzzle(seed), seed)
  check_routes(large, Model(large).search_forward())
}

test "a route can be played, ends on reaching its target, and has no step to spare" (seed: u64) {
  set_time_limit(2m)
  for world in [random_world(seed), random_puzzle(seed)] {
    check_no_step_is_spare(world)
    check_no_step_is_spare(with_keys_stowed(world, seed))
  }
}

fn check_no_step_is_spare(world: World) {
  explored = explore(world)
  for target in world.ids.filter(id => id != player) {
    found = route(world, explored, target)
    expect (found is not none) == explored.has_reached(target)
    steps = (found else continue).steps
    played = replay(world, steps)
    expect played.steps == steps and can_touch(played.now, target)

    for spared in 0..steps.size {
      expect not can_touch(replay(world, steps[..spared]).now, target)
      expect not can_touch(replay(world, steps[..spared] + steps[spared + 1..]).now, target)
    }
  }
}
