// Climbing into, onto and under things.
import test_tabs
import ./helpers { buttons_for, description, open_world, play, route_to }
import ./rules/helpers as builders { hall, under }
import ./rules/thing { Thing }
import ./rules/world { World, inside, player }

with test_tabs

test "a bed is climbed onto and crawled under, which uncovers the slipper" {
  var world = World("hall")
  bed = world.add(
    Thing { name: "bed", is_fixed: true, takes_on: true, takes_under: true },
    inside(hall),
  )
  _ = world.add(Thing { name: "slipper" }, under(bed))
  tab = open_world(world)
  expect buttons_for(tab, "bed") == ["Look under the bed"]
  tab.click("Climbable")
  if each(false, true) {
    play(tab, "bed", "Climb onto the bed")
    expect route_to(tab, "slipper") == ["Look under the bed"]
  }

  play(tab, "bed", "Crawl under the bed")
  expect description(tab)[1..]
    == ["You are under a bed, in the hall.", "Under the bed is a slipper."]
  expect buttons_for(tab, "bed") == ["Crawl out from under the bed", "Climb onto the bed"]
}

test "a player hides in a wardrobe, and switches a lantern on in the dark" {
  var world = World("hall")
  _ = world.add(Thing { name: "lantern", has_switch: true }, inside(player))
  _ = world.add(
    Thing { name: "wardrobe", lid: :open, is_fixed: true, is_climbable: true, takes_on: true },
    inside(hall),
  )
  tab = open_world(world)
  expect buttons_for(tab, "wardrobe")
    == ["Close the wardrobe", "Climb into the wardrobe", "Climb onto the wardrobe"]
  play(tab, "wardrobe", "Climb into the wardrobe")
  expect buttons_for(tab, "lantern")
    == ["Drop the lantern", "Switch on the lantern", "Put the lantern on the wardrobe"]

  play(tab, "wardrobe", "Close the wardrobe")
  expect description(tab)[0] == "Darkness"
  expect description(tab).last() == "You are carrying an unlit lantern."
  expect buttons_for(tab, "wardrobe") == ["Open the wardrobe"]
  expect buttons_for(tab, "lantern") == ["Drop the lantern", "Switch on the lantern"]
  play(tab, "lantern", "Switch on the lantern")
  expect description(tab)[1]
    == "You are in a closed wardrobe. The only light comes from the lantern."
}
