// Small, crowded worlds for generated tests. Each has three rooms, and up to seven other things.
import random
import ./nesting { Id, Place, Relation }
import ./thing { Lid, Thing }
import ./world { World, inside, player }

const lids: List<Lid> = [:lidless, :open, :closed, :closed, :locked, :locked]

pub fn random_world(seed: u64, size: Int = 7) -> World {
  var rng = random.new(seed), world = World("room1")
  world.revise(1, Thing { name: "room1", kind: :room, is_glowing: rng.below(3) > 0 })
  for id in 2..=3 {
    _ = world.add(Thing { name: "room{id}", kind: :room, is_glowing: rng.below(2) > 0 }, none)
  }

  door_count = rng.below(3)
  for id in 4..4 + size {
    thing = random_thing(edit rng, id, 4 + door_count, 3 + size)
    if id < 4 + door_count {
      door = Thing { ..thing, kind: :door, leads_to: 2 + rng.below(2) }
      _ = world.add(door, inside(1 + rng.below(2)))
    } else {
      scatter(edit world, edit rng, world.add(thing, inside(1)))
    }
  }

  if rng.below(3) == 0 { scatter(edit world, edit rng, player) }
  world
}

fn random_thing(edit rng: random.Rng, id: Id, first_key: Id, last_key: Id) -> Thing {
  Thing {
    name: "thing{id.zero_pad(3)}",
    lid: lids[rng.below(lids.size)],
    key: if rng.below(8) > 0 { rng.between(first_key, last_key) } else { none },
    is_transparent: rng.below(3) == 0,
    is_glowing: rng.below(5) == 0,
    is_fixed: rng.below(5) == 0,
    is_lifted: rng.below(6) == 0,
  }
}

// A move that's refused leaves the thing in the first room.
fn scatter(edit world: World, edit rng: random.Rng, id: Id) {
  holder = world.ids[rng.below(world.ids.size)]
  is_inside = world.at(holder).kind != :object or rng.below(2) == 0
  relation = if is_inside { Relation.inside } else { Relation.all[rng.below(3)] }
  world.move(id, Place { holder, relation }) catch _ { return }
}
