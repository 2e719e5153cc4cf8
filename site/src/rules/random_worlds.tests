// Small, crowded worlds for generated tests.
import random
import ./nesting { Id, Place, Relation }
import ./thing { Lid, Thing }
import ./world { World, inside, player }

const lids: List<Lid> = [:lidless, :open, :closed, :closed, :locked, :locked]

// Three rooms, and `size` other things that can be anything at all.
pub fn random_world(seed: u64, size: Int = 7) -> World {
  var rng = random.new(seed), world = World("room1")
  world.replace(1, Thing { name: "room1", kind: :room, is_glowing: rng.below(3) > 0 })
  for id in 2..=3 {
    _ = world.add(Thing { name: "room{id}", kind: :room, is_glowing: rng.below(2) > 0 }, none)
  }

  door_count = rng.below(3)
  for id in 4..4 + size {
    thing = random_thing(edit rng, id, 4 + door_count, 3 + size)
    if id < 4 + door_count {
      door = Thing { ..thing, kind: :door, leads_to: 2 + rng.below(2) }
      _ = world.add(door, inside(1 + rng.below(2)))
    } else {
      scatter(edit world, edit rng, world.add(thing, inside(1)))
    }
  }

  if rng.below(3) == 0 { scatter(edit world, edit rng, player) }
  add_marks(edit world, edit rng)
  world
}

// Only an object's marks count, but a story's file can have them on anything.
fn add_marks(edit world: World, edit rng: random.Rng) {
  for id in copy world.ids {
    thing = copy world.at(id)
    has_switch = rng.below(if thing.is_glowing and thing.kind == :object { 2 } else { 8 }) == 0
    world.replace(id, Thing {
      ..thing,
      takes_in: rng.below(3) == 0,
      takes_on: rng.below(3) == 0,
      takes_under: rng.below(3) == 0,
      is_climbable: rng.below(2) == 0,
      has_switch,
      is_glowing: thing.is_glowing and not (has_switch and rng.below(2) == 0),
    })
  }
}

fn random_thing(edit rng: random.Rng, id: Id, first_key: Id, last_key: Id) -> Thing {
  Thing {
    name: "thing{id.zero_pad(3)}",
    lid: lids[rng.below(lids.size)],
    key: if rng.below(8) > 0 { rng.between(first_key, last_key) } else { none },
    is_transparent: rng.below(3) == 0,
    is_glowing: rng.below(5) == 0,
    is_fixed: rng.below(5) == 0,
    is_lifted: rng.below(6) == 0,
  }
}

// A move that's refused leaves the thing in the first room.
fn scatter(edit world: World, edit rng: random.Rng, id: Id) {
  holder = world.ids[rng.below(world.ids.size)]
  is_inside = world.at(holder).kind != :object or rng.below(2) == 0
  relation = if is_inside { Relation.inside } else { Relation.all[rng.below(3)] }
  world.move(id, Place { holder, relation }) catch _ { return }
}

type Part = key | box | lamp

const parts: List<Part> = [:key, :box, :key, :lamp, :box, :key, :box, :lamp]

// A world that's more like a writer's, and has longer routes and more rings of keys. It has four
// rooms, four doors that mostly join them up, three keys, three boxes and two lamps.
pub fn random_puzzle(seed: u64) -> World {
  var rng = random.new(seed), world = World("room1")
  world.replace(1, Thing { name: "room1", kind: :room, is_glowing: rng.below(6) > 0 })
  for id in 2..=4 {
    _ = world.add(Thing { name: "room{id}", kind: :room, is_glowing: rng.below(2) > 0 }, none)
  }

  var objects = List<Id>(), keys = List<Id>()
  for part in parts {
    id = world.add(Thing { name: "" }, inside(1))
    objects.push(id)
    if part == :key { keys.push(id) }
  }

  for i, id in objects {
    thing = Thing {
      name: "{parts[i].name}{id.zero_pad(3)}",
      is_transparent: rng.below(4) == 0,
      is_glowing: parts[i] == :lamp,
      is_fixed: rng.below(if parts[i] == :key { 16 } else { 3 }) == 0,
    }

    world.replace(id, if parts[i] == :box { with_lock(thing, edit rng, keys) } else { thing })
  }

  for far in [2, 3, 4, rng.between(2, 4)] {
    door = Thing { name: "door{world.next_id.zero_pad(3)}", kind: :door, leads_to: far }
    near = rng.between(1, if rng.below(12) == 0 { 4 } else { far - 1 })
    _ = world.add(with_lock(door, edit rng, keys), inside(near))
  }

  boxes = objects.filter(id => world.at(id).lid != :lidless)
  for id in objects + if rng.below(4) == 0 { [player] } else { [] } {
    match rng.below(4) {
      0 => scatter(edit world, edit rng, id)
      1 => world.move(id, inside(rng.between(1, 4)))
      2 => world.move(id, inside(boxes[rng.below(boxes.size)])) catch _ { continue }
      else => {}
    }
  }

  add_marks(edit world, edit rng)
  world
}

// The same world, with many of its keys moved in, on or under other objects, some of them carried.
pub fn with_keys_stowed(take world: World, seed: u64) -> World {
  var rng = random.new(seed)
  objects = world.all_of(:object)
  keys = world.ids.filter_map(id => world.key_of(id))
  for bag in rng.sample(objects, 2) {
    if rng.below(2) == 0 {
      world.move(bag, inside(player)) catch _ { continue }
    }

    for key in keys.filter(_ => rng.below(3) == 0) {
      world.move(key, Place { holder: bag, relation: Relation.all[rng.below(3)] }) catch _ {
        continue
      }
    }
  }

  world
}

// The same world, with the player in a box within a box, among other things. Either box may be the
// key to any lock.
pub fn with_the_player_boxed_in(take world: World, seed: u64) -> World {
  var rng = random.new(seed), holder = 1
  objects = world.all_of(:object)
  boxes = rng.sample(objects, 2)
  for box in boxes {
    world.replace(box, with_lock(world.at(box), edit rng, objects))
    world.move(box, inside(holder))
    holder = box
  }

  world.move(player, inside(holder))
  for id in objects.filter(it => not boxes.has(it) and rng.below(2) == 0) {
    world.move(id, inside(boxes[rng.below(2)]))
  }

  for lock in world.ids.filter(id => world.is_locked(id) and rng.below(3) == 0) {
    world.replace(lock, Thing { ..world.at(lock), key: rng.choice(boxes) })
  }

  world
}

fn with_lock(thing: Thing, edit rng: random.Rng, keys: [Id]) -> Thing {
  key = if rng.below(10) > 0 { rng.choice(keys) } else { none }
  Thing { ..thing, lid: if rng.below(3) > 0 { :locked } else { :closed }, key }
}
