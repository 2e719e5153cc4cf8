import ./helpers { add_door, dark_hall, hall, names, top_of, under }
import ./random_worlds { random_world }

test "a lamp in a closed glass case lights the room and stays out of reach" {
  var world = dark_hall()
  case = world.add(Thing { name: "case", lid: :closed, is_transparent: true }, inside(hall))
  _ = world.add(Thing { name: "lamp", is_glowing: true }, inside(case))
  _ = world.add(Thing { name: "desk", is_fixed: true }, inside(hall))
  expect names(world, visible(world)) == ["case", "lamp", "desk"]
  expect names(world, touchable(world)) == ["case", "desk"]
  expect names(world, carriable(world)) == ["case"]

  world.replace(case, Thing { name: "case", lid: :closed })
  expect visible(world).is_empty() and touchable(world).is_empty()
}

fn add_glass(edit world: World, name: Str, place: Place) -> Id {
  world.add(Thing { name, lid: :locked, is_transparent: true }, place)
}

test "a lamp in glass inside glass lights the room, unless either is painted over" {
  var world = dark_hall()
  case = add_glass(edit world, "case", inside(hall))
  jar = add_glass(edit world, "jar", inside(case))
  _ = world.add(Thing { name: "lamp", is_glowing: true }, inside(jar))
  expect names(world, visible(world)) == ["case", "jar", "lamp"]
  expect names(world, touchable(world)) == ["case"]

  painted = each(case, jar)
  world.replace(painted, Thing { ..world.at(painted), is_transparent: false })
  expect visible(world).is_empty()
}

test "a player in glass inside glass sees by a lamp outside, and can't reach it" {
  var world = dark_hall()
  _ = world.add(Thing { name: "lamp", is_glowing: true }, inside(hall))
  tank = add_glass(edit world, "tank", inside(hall))
  bell = add_glass(edit world, "bell", inside(tank))
  _ = world.add(Thing { name: "pebble" }, inside(bell))
  world.move(player, inside(bell))
  expect names(world, visible(world)) == ["lamp", "tank", "bell", "pebble"]
  expect names(world, touchable(world)) == ["bell", "pebble"]

  world.replace(tank, Thing { ..world.at(tank), is_transparent: false })
  expect visible(world).is_empty() and names(world, touchable(world)) == ["bell"]
}

test "the top of a closed chest is in plain view, and what's under it isn't until it's lifted" {
  var world = World("hall")
  chest = world.add(Thing { name: "chest", lid: :closed }, inside(hall))
  _ = world.add(Thing { name: "map" }, inside(chest))
  _ = world.add(Thing { name: "hat" }, top_of(chest))
  _ = world.add(Thing { name: "coin" }, under(chest))
  expect names(world, visible(world)) == ["chest", "hat"]

  world.replace(chest, Thing { ..world.at(chest), is_lifted: true })
  expect names(world, touchable(world)) == ["chest", "hat", "coin"]
}

test "a player shut in a wardrobe feels only that and what they carry" {
  var world = World("hall")
  wardrobe = world.add(Thing { name: "wardrobe", lid: :closed }, inside(hall))
  _ = world.add(Thing { name: "coat" }, inside(wardrobe))
  _ = world.add(Thing { name: "hat" }, top_of(wardrobe))
  candle = world.add(Thing { name: "candle" }, inside(player))
  world.move(player, inside(wardrobe))
  expect visible(world).is_empty() and names(world, touchable(world)) == ["wardrobe", "candle"]

  world.replace(candle, Thing { name: "candle", is_glowing: true })
  expect names(world, visible(world)) == ["wardrobe", "coat", "candle"]
  expect names(world, carriable(world)) == ["coat", "candle"]
}

test "a door is in both of its rooms, can be found in the dark, and lets no light through" {
  var world = World("hall")
  cellar = world.add(Thing { name: "cellar", kind: :room }, none)
  door = add_door(edit world, "door", hall, cellar)
  world.replace(door, Thing { ..world.at(door), lid: :open })
  _ = world.add(Thing { name: "barrel" }, inside(cellar))
  expect names(world, visible(world)) == ["door"]

  world.move(player, inside(cellar))
  expect visible(world).is_empty() and names(world, touchable(world)) == ["door"]
}

// A plain model, which floods from place to place and knows nothing of enclosures.
fn flooded(world: World, source: Place, is_light: Bool) -> List<Place> {
  var wet: List<Place> = [source]
  for _ in world.ids {
    for id in world.ids {
      outside = world.place_of(id) else continue
      for relation in Relation.all {
        side = Place { holder: id, relation }
        if not leaks(world.at(id), relation, is_light) or wet.has(side) == wet.has(outside) {
          continue
        }

        wet.push(if wet.has(side) { outside } else { side })
      }
    }
  }

  wet
}

fn leaks(thing: Thing, relation: Relation, is_light: Bool) -> Bool {
  if relation == :on or (is_light and thing.is_transparent) { return true }
  if relation == :under { thing.is_lifted } else { thing.lid is :lidless | :open }
}

fn is_wet(world: World, wet: [Place], id: Id) -> Bool {
  wet.any(
    place => world.place_of(id) == place
      or place.holder == id
      or world.at(id).leads_to == place.holder
  )
}

test "sight and touch agree with a flood" (seed: u64) {
  world = random_world(seed)
  here = world.place_of(player) else panic("the player is somewhere")
  light = flooded(world, here, true)
  reach = flooded(world, here, false)
  is_lit = world.ids.any(id => world.at(id).is_glowing and is_wet(world, light, id))
  for id in world.ids {
    is_felt = world.at(id).kind == :door or world.contains(id, player) or world.contains(player, id)
    expect can_see(world, id) == (is_lit and is_wet(world, light, id))
    expect can_touch(world, id) == ((is_lit or is_felt) and is_wet(world, reach, id))
  }
}

// The cutaway shows this, wherever the player is.
test "the light in every place agrees with a flood" (seed: u64) {
  world = random_world(seed)
  for place in world.ids.filter_map(id => world.place_of(id)) {
    light = flooded(world, place, true)
    expect is_lit_at(world, place)
      == world.ids.any(id => world.at(id).is_glowing and is_wet(world, light, id))
  }
}
