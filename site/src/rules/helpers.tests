// Short ways to build a world in a test, and to read one back by its names.
import ./nesting { Id, Place }
import ./thing { Thing }
import ./world { World, inside }

pub const hall: Id = 1

pub fn dark_hall() -> World {
  var world = World("hall")
  world.replace(hall, Thing { name: "hall", kind: :room })
  world
}

pub fn top_of(holder: Id) -> Place { Place { holder, relation: :on } }

pub fn under(holder: Id) -> Place { Place { holder, relation: :under } }

pub fn names(world: World, ids: [Id]) -> List<Text> { ids.map(id => world.at(id).name) }

pub fn add_door(edit world: World, name: Str, from: Id, to: Id, key: Id? = none) -> Id {
  door = Thing {
    name,
    kind: :door,
    leads_to: to,
    key,
    lid: if key is none { :closed } else { :locked },
  }

  world.add(door, inside(from))
}

// A hall with a closed "doll 1", which has "doll 2" inside it, and so on.
pub fn dolls(count: Int) -> World {
  var world = World("hall"), holder = hall
  for number in 1..=count {
    holder = world.add(Thing { name: "doll {number}", lid: :closed }, inside(holder))
  }

  world
}

pub const rug: Id = 2

// A hall whose rug has a note, with some things beside it and others under it.
pub fn hall_with_rug(note: Str, in_view: [Text], hidden: [Text]) -> World {
  var world = World("hall")
  _ = world.add(Thing { name: "rug", note }, inside(hall))
  for name in in_view { _ = world.add(Thing { name }, inside(hall)) }
  for name in hidden { _ = world.add(Thing { name }, under(rug)) }
  world
}
