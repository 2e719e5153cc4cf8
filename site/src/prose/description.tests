// The page's own sentences, and whose notes join them.
import ./helpers { told }
import ./pieces { plain }
import ../rules/helpers as builders { add_door, dark_hall, hall, top_of, under }
import ../rules/random_worlds { random_world }
import ../rules/thing { Thing }

test "a lamp in a glass case is described as the light, and as out of reach" {
  var world = dark_hall()
  desk = world.add(Thing { name: "desk" }, inside(hall))
  case = world.add(Thing { name: "case", lid: :locked, is_transparent: true }, top_of(desk))
  _ = world.add(Thing { name: "lamp", is_glowing: true }, inside(case))
  _ = world.add(Thing { name: "coin" }, under(desk))
  _ = add_door(edit world, "gate", hall, world.add(Thing { name: "yard", kind: :room }, none))

  expect told(world) == [
    "hall",
    "You are in the hall. The only light comes from the lamp.",
    "You can see a desk. On the desk is a closed case. In the case, out of reach, is a lamp.",
    "The way out is a closed gate.",
  ]
}

test "in the dark, only what can be felt is described" {
  var world = dark_hall()
  bed = world.add(Thing { name: "bed" }, inside(hall))
  _ = world.add(Thing { name: "pillow" }, top_of(bed))
  bag = world.add(Thing { name: "bag", lid: :open }, inside(player))
  _ = world.add(Thing { name: "marbles" }, inside(bag))
  world.move(player, top_of(bed))

  expect told(world) == [
    "darkness",
    "It is pitch dark, and you can’t see a thing. You are on a bed.",
    "You are carrying an open bag. In the bag are some marbles.",
  ]
}

test "from inside a wardrobe, the room is only described while it's open" {
  var world = World("hall")
  wardrobe = world.add(Thing { name: "wardrobe", lid: :closed }, inside(hall))
  _ = world.add(Thing { name: "candle", is_glowing: true }, inside(wardrobe))
  world.move(player, inside(wardrobe))
  expect told(world) == [
    "wardrobe",
    "You are in a closed wardrobe. The only light comes from the candle.",
    "You can see a candle.",
  ]

  world.replace(wardrobe, Thing { name: "wardrobe", lid: :open })
  expect told(world)
    == ["hall", "You are in an open wardrobe, in the hall.", "In the wardrobe is a candle."]
}

test "a thing that's switched off is introduced as unlit, after its lid" {
  var world = World("hall")
  for thing in [
    Thing { name: "lantern" },
    Thing { name: "a lamp", lid: :locked },
    Thing { name: "torch", is_glowing: true },
    Thing { name: "candles", lid: :open },
    Thing { name: "your pipe" },
    Thing { name: "Sting", lid: :closed },
    Thing { name: "Glamdring" },
  ] {
    _ = world.add(Thing { ..thing, has_switch: true }, inside(hall))
  }

  expect told(world)[2]
    == "You can see an unlit lantern, a closed unlit lamp, a torch, some open unlit candles, your unlit pipe, Sting (closed, unlit) and Glamdring (unlit)."
}

test "the words name all that's perceived, and nothing else" (seed: u64) {
  var world = random_world(seed)
  gossip = world.ids.map(id => "Beware of {world.at(id).name}!").join(" ")
  world.replace(4, Thing { ..world.at(4), note: gossip })
  text = told(world).join(" ")
  for id in world.all_of(:object) + world.all_of(:door) {
    expect text.contains(world.at(id).name) == can_perceive(world, id)
  }

  for room in world.all_of(:room) {
    expect text.contains(world.at(room).name) == can_see(world, room)
  }
}

test "a harmless note is told once if its thing is seen, and otherwise not at all" (seed: u64) {
  var world = random_world(seed)
  things = world.ids.filter(id => id != player)
  for id in things {
    world.replace(id, Thing { ..world.at(id), note: "Remark {id}." })
  }

  said = describe(world).paragraphs.flat_map(it => it).map(it => plain(it))
  for id in things {
    expect said.count(it => it == "Remark {id}.") == if can_see(world, id) { 1 } else { 0 }
  }
}
