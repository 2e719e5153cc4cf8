// A story of the largest size that the page takes.
import test_tabs
import ./helpers { checks, open_story, open_world, route_to, tile }
import ./rules/helpers as builders { add_door, dolls, top_of, under }
import ./rules/story { Story }
import ./rules/thing { Thing }
import ./rules/world { World, inside, max_things, player }

const room_count = 33

// A row of dark rooms. The key to each next door is under a cloth in a box, among clutter.
fn long_house() -> Story {
  var world = World("room 1"), room = 1
  _ = world.add(Thing { name: "torch", is_glowing: true }, inside(room))
  for number in 2..=room_count {
    box = world.add(Thing { name: "box {number}", lid: :closed }, inside(room))
    _ = world.add(
      Thing { name: "tin {number}", lid: :closed, note: "It is near the box." },
      inside(room),
    )
    cloth = world.add(Thing { name: "cloth {number}" }, inside(box))
    key = world.add(Thing { name: "key {number}" }, under(cloth))
    next = world.add(Thing { name: "room {number}", kind: :room }, none)
    _ = add_door(edit world, "door {number}", room, next, key: key)
    room = next
  }

  while world.ids.size < max_things {
    _ = world.add(Thing { name: "coin {world.ids.size}" }, inside(room))
  }

  Story { title: "The Long House", start: world }
}

test "the largest story gets its whole route, and takes nothing more" with test_tabs {
  set_time_limit(3m)
  tab = open_story(long_house())
  tab.click(tile("coin 199"))
  expect tab.is_visible("{1 + 6 * (room_count - 1)} steps away")
  expect checks(tab) == ["The player can reach everything."]
  tab.click("One step")
  tab.click("Fixed")
  tab.click("Add object")
  expect tab.is_visible("A story can have 200 things at most.")

  tab.click(tile("key 20"))
  tab.click("Delete")
  expect checks(tab) == ["A lock has no key", "The door 20 is locked, and no key fits."]
}

test "every key in the largest story is caught if the torch is left at the far end" with test_tabs {
  set_time_limit(3m)
  var story = long_house()
  torch = 2
  story.move(torch, inside(story.start.all_of(:room)[room_count - 1]))
  tab = open_story(story)

  // The first room is lit, so its key can be had.
  expect checks(tab).count(it => it == "A key is locked behind itself") == room_count - 2
  expect checks(tab)[1]
    == "Getting the key 3 means unlocking the door 3, which takes that very key."
}

test "the largest ring of keys opens every door, and no key is taken off it" with test_tabs {
  set_time_limit(3m)
  var world = World("room 0"), room = 1
  ring = world.add(Thing { name: "ring" }, inside(player))
  for number in 1..=65 {
    key = world.add(Thing { name: "key {number}" }, top_of(ring))
    next = world.add(Thing { name: "room {number}", kind: :room, is_glowing: true }, none)
    _ = add_door(edit world, "door {number}", room, next, key: key)
    room = next
  }

  _ = world.add(Thing { name: "coin" }, inside(room))
  said = route_to(open_world(world), "coin")
  expect said.size == 3 * 65 and not said.any(step => step.starts_with("Take"))
}

test "the deepest story is solved, and drawn as deep as can be read" with test_tabs {
  set_time_limit(3m)
  tab = open_world(dolls(max_things - 2))
  expect tab.is_visible("197 steps away") and tab.is_visible("More in the outline")
}
