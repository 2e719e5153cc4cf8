// Putting things in, on and under others, and the list of puts.
import test_tabs { BrowserTab, css }
import ./helpers {
  all_clear, buttons_for, checks, description, drawn, last_move, open_world, play, route_to, tile,
}
import ./rules/helpers as builders { dark_hall, hall, under }
import ./rules/thing { Thing }
import ./rules/world { World, inside, max_things, player }

with test_tabs

// The player has shut the only lamp in a case.
fn shut_the_lamp_away(is_transparent: Bool) -> BrowserTab {
  var world = dark_hall()
  _ = world.add(Thing { name: "lamp", is_glowing: true }, inside(player))
  _ = world.add(Thing { name: "case", lid: :closed, is_fixed: true, is_transparent }, inside(hall))
  tab = open_world(world)
  expect buttons_for(tab, "lamp") == ["Drop the lamp"]
  play(tab, "case", "Open the case")
  play(tab, "lamp", "Put the lamp in the case")
  play(tab, "case", "Close the case")
  tab
}

test "a lamp that's put in a glass case still shines, and is back in hand on Restart" {
  tab = shut_the_lamp_away(true)
  expect description(tab)[2] == "You can see a closed case. In the case, out of reach, is a lamp."
  expect route_to(tab, "lamp") == ["Open the case"]
  tab.click("Restart")
  expect drawn(tab, "inside", "player") == ["lamp"]
}

test "a lamp that's put in an opaque case leaves it too dark, until that's taken back" {
  tab = shut_the_lamp_away(false)
  expect description(tab)[0] == "Darkness" and checks(tab)[0] == "It’s too dark"
  tab.click(each("Back", "Undo"))
  expect checks(tab) == all_clear
  expect last_move(tab) == "Move 2 › Put the lamp in the case"
}

test "a key that's put under a mat covers the coin too, and needs the mat's mark" {
  var world = World("hall")
  _ = world.add(Thing { name: "key" }, inside(player))
  mat = world.add(Thing { name: "mat", takes_under: true }, inside(hall))
  _ = world.add(Thing { name: "coin" }, under(mat))
  _ = world.add(Thing { name: "rock" }, inside(hall))
  tab = open_world(world)
  expect buttons_for(tab, "key") == ["Drop the key", "Put the key under the mat"]
  play(tab, "mat", "Lift the mat")
  play(tab, "key", "Put the key under the mat")
  expect description(tab)[2] == "You can see a mat and a rock."
  expect route_to(tab, "key") == ["Lift the mat"] and route_to(tab, "coin") == ["Lift the mat"]

  tab.reload()
  expect last_move(tab) == "Move 2 › Put the key under the mat"
  tab.click(tile("mat"))
  tab.click("Takes things under")
  expect last_move(tab) == "Move 1 › Lift the mat"
  expect tab.is_visible("Took back 1 move to make that change.")

  tab.click("Undo")
  tab.click("Restart")
  play(tab, "mat", "Take the mat")
  expect buttons_for(tab, "key") == ["Drop the key"]
}

test "a key goes in a carried bag or its box, and is used from there" {
  var world = World("hall")
  key = world.add(Thing { name: "key" }, inside(player))
  bag = world.add(Thing { name: "bag", lid: :open }, inside(player))
  _ = world.add(Thing { name: "box", lid: :open, is_climbable: true }, inside(bag))
  chest = world.add(Thing { name: "chest", lid: :locked, key, is_fixed: true }, inside(hall))
  _ = world.add(Thing { name: "coin" }, inside(chest))
  tab = open_world(world)
  expect buttons_for(tab, "key")
    == ["Drop the key", "Put the key in the bag", "Put the key in the box"]
  expect buttons_for(tab, "bag") == ["Close the bag", "Drop the bag"]
  expect buttons_for(tab, "box") == ["Close the box", "Take the box"]
  play(tab, "key", "Put the key in the bag")
  expect route_to(tab, "coin") == ["Unlock the chest with the key", "Open the chest"]
}

test "each mark offers its own put, and a lid always takes things in" {
  var world = World("hall")
  _ = world.add(Thing { name: "cup" }, inside(player))
  _ = world.add(Thing { name: "crate" }, inside(hall))
  tab = open_world(world)
  way = each("in", "on", "under")
  tab.click("Takes things {way}")
  expect tab.texts(css(".traits [aria-pressed=true]")) == ["Takes things {way}"]
  expect buttons_for(tab, "cup") == ["Drop the cup", "Put the cup {way} the crate"]

  tab.click(tile("crate"))
  tab.click("Closed")
  expect tab.is_disabled("Takes things in")
  expect tab.attribute("Takes things in", "aria-pressed") == "true"
}

test "a put under a bed covers a player who's in a crate there, who can then only lift it" {
  var world = World("hall")
  _ = world.add(Thing { name: "candle", is_glowing: true }, inside(player))
  bed = world.add(
    Thing { name: "bed", takes_on: true, takes_under: true, is_climbable: true },
    inside(hall),
  )
  _ = world.add(Thing { name: "crate", takes_in: true, is_climbable: true }, under(bed))
  tab = open_world(world)
  play(tab, "bed", "Lift the bed")
  play(tab, "crate", "Climb into the crate")
  play(tab, "candle", "Put the candle under the bed")
  expect buttons_for(tab, "bed") == ["Lift the bed"]
  play(tab, "candle", "Take the candle")
  expect buttons_for(tab, "candle") == ["Drop the candle"]
}

// The player holds a cup among shelves that each take things in three ways.
fn among_shelves(count: Int) -> World {
  var world = World("hall")
  shelf = Thing { name: "", takes_in: true, takes_on: true, takes_under: true }
  for number in 1..=count {
    _ = world.add(Thing { ..shelf, name: "shelf {number}" }, inside(hall))
  }

  _ = world.add(Thing { name: "cup" }, inside(player))
  world
}

fn listed_puts(tab: BrowserTab) -> List<Text> { tab.texts(css(".puts [role=option]")) }

test "six puts are buttons, and more are a list that can be searched" {
  tab = open_world(among_shelves(2))
  expect buttons_for(tab, "cup").size == 7 and listed_puts(tab).is_empty()
  tab.click("Add object")
  tab.type("Name", "Iron Horse")
  tab.click("Takes things on")
  expect buttons_for(tab, "cup") == ["Drop the cup"] and listed_puts(tab).size == 7

  tab.type("Find a place to put it", "on")
  expect listed_puts(tab)
    == ["Put the cup on the shelf 1", "Put the cup on the shelf 2", "Put the cup on Iron Horse"]
  tab.type("Find a place to put it", "cup")
  expect listed_puts(tab).is_empty() and tab.is_visible("No matches")
  tab.type("Find a place to put it", "hor")
  tab.press("enter")
  expect last_move(tab) == "Move 1 › Put the cup on Iron Horse"
  expect tab.texts(css(".options > button")) == ["Take the cup"] and tab.is_focused("Play a move")
}

test "on a phone, any of the most puts that a story can offer is found and tapped" {
  set_time_limit(2m)
  tab = open_world(among_shelves(max_things - 3))
  tab.resize(390, 800)
  tab.tap(tile("cup"))
  expect listed_puts(tab).size == 591
  expect tab.bounding_box(css(".options")).height < 320
  expect not tab.overflows_horizontally(css("html"))
  tab.type("Find a place to put it", "197 und")
  tab.tap(css(".puts [role=option]"))
  expect last_move(tab) == "Move 1 › Put the cup under the shelf 197"
}

test "the list of puts keeps up when a place or the thing itself is deleted" {
  tab = open_world(among_shelves(4))
  tab.click(tile("shelf 1"))
  tab.click("Delete")
  tab.click("Undo")
  tab.click(tile("cup"))
  expect listed_puts(tab).size == 12
  tab.click("Redo")
  expect listed_puts(tab).size == 9 and listed_puts(tab)[0] == "Put the cup in the shelf 2"
  tab.click("Delete")
  expect listed_puts(tab).is_empty()
}
