// Which sentences of a note are held back, and the notice that says why.
import test_tabs { css, open_tab, role }
import ./helpers { description, open_world, tile }
import ./rules/helpers as builders { hall, hall_with_rug }
import ./rules/thing { Thing }
import ./rules/world { World, inside, player }

with test_tabs

test "a note that gives away the key is held back until the key is found" {
  tab = open_tab("/")
  tab.click(tile("letter"))
  tab.type("Note", "It is unsigned. It says where the key is.")
  expect description(tab)[2].contains("It is unsigned. One corner")
  expect tab.has_text(css(".held-back"), "“It says where the key is.” is held back")

  tab.click(tile("rug"))
  tab.click("What’s under it shows")
  expect description(tab)[2].contains("It is unsigned. It says where the key is.")
}

test "the notice under a held-back sentence names the living room, and leads to it" {
  var world = World("kitchen")
  kitchen = world.room_of(player)
  note = "This room smells of soup. The living room is quieter."
  world.replace(kitchen, Thing { ..world.at(kitchen), note })
  beyond = world.add(Thing { name: "living room", kind: :room }, none)
  _ = world.add(Thing { name: "archway", kind: :door, leads_to: beyond }, inside(kitchen))
  tab = open_world(world)
  expect description(tab)[1] == "You are in the kitchen. This room smells of soup."
  expect tab.texts(css(".held-back"))
    == ["“The living room is quieter.” is held back, as the player can’t perceive the living room."]
  tab.click(css(".held-back a"))
  expect tab.value("Name") == "living room"
}

test "the notice names the hidden key, and not the iron key that's in view" {
  tab = open_world(hall_with_rug("The key is under it.", ["iron key"], ["key"]))
  tab.click(tile("rug"))
  expect description(tab)[2] == "You can see a rug and an iron key."
  expect tab.texts(css(".held-back"))
    == ["“The key is under it.” is held back, as the player can’t perceive the key."]
}

test "a small brass key isn't given away as the brass key or the small key" {
  note = "The brass key is under it. The small key is bent. The key is cold."
  tab = open_world(hall_with_rug(note, ["iron key"], ["small brass key"]))
  tab.click(tile("rug"))
  expect description(tab)[2] == "You can see a rug and an iron key. The key is cold."
  expect tab.texts(css(".held-back")) == [
    "“The brass key is under it.” is held back, as the player can’t perceive the small brass key.",
    "“The small key is bent.” is held back, as the player can’t perceive the small brass key.",
  ]

  tab.click(role(:button, "Lift the rug"))
  expect description(tab)[2]
    == "You can see a rug and an iron key. {note} Under the rug is a small brass key."
}

test "a hidden pair of gloves is caught by pair, and not by gloves" {
  var world = World("hall")
  crate = world.add(Thing { name: "crate", lid: :closed }, inside(hall))
  _ = world.add(Thing { name: "pair of gloves" }, inside(crate))
  world.replace(hall, Thing { ..world.at(hall), note: "Some gloves are here. A pair is here." })
  expect description(open_world(world))[1] == "You are in the hall. Some gloves are here."
}
