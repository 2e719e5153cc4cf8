// Large worlds whose locks are slow to work out.
import ./helpers { add_door, hall }
import ./nesting { Id }
import ./thing { Thing }
import ./world { World, inside }

// A row of lit rooms. Each after the first is behind two locked doors, and holds both their keys.
pub fn row_of_knots(rooms: Int) -> World {
  var world = World("room 0"), before = hall
  for number in 1..rooms {
    room = world.add(Thing { name: "room {number}", kind: :room, is_glowing: true }, none)
    for color in ["red", "blue"] {
      key = world.add(Thing { name: "{color} key {number}" }, inside(room))
      _ = add_door(edit world, "{color} door {number}", before, room, key: key)
    }

    before = room
  }

  world
}

// Locked boxes, each of which holds the key to the one before it.
pub fn ring_of_boxes(boxes: Int) -> World {
  var world = World("room 0")
  keys = List.filled_by(boxes, i => world.add(Thing { name: "key {i}" }, inside(hall)))
  for i, key in keys {
    box = world.add(Thing { name: "box {i}", lid: :locked, key }, inside(hall))
    world.move(keys[(i + boxes - 1) % boxes], inside(box))
  }

  world
}

// A row of rooms that opens outward from the middle, with each key at the other end from its door.
pub fn zigzag(rooms: Int) -> World {
  var world = World("room 0"), row: List<Id> = [hall, hall]
  for number in 1..rooms {
    room = world.add(Thing { name: "room {number}", kind: :room, is_glowing: true }, none)
    key = world.add(Thing { name: "key {number}" }, inside(row[number]))
    _ = add_door(edit world, "door {number}", row[number - 1], room, key: key)
    row.push(room)
  }

  _ = world.add(Thing { name: "prize" }, inside(row[rooms]))
  world
}
