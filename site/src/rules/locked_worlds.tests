// Large worlds whose locks are slow to work out.
import ./helpers { add_door, hall }
import ./thing { Thing }
import ./world { World, inside }

// A row of lit rooms. Each after the first is behind two locked doors, and holds both their keys.
pub fn row_of_knots(rooms: Int) -> World {
  var world = World("room 0"), before = hall
  for number in 1..rooms {
    room = world.add(Thing { name: "room {number}", kind: :room, is_glowing: true }, none)
    for color in ["red", "blue"] {
      key = world.add(Thing { name: "{color} key {number}" }, inside(room))
      _ = add_door(edit world, "{color} door {number}", before, room, key: key)
    }

    before = room
  }

  world
}
