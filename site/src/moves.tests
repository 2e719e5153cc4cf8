// Putting things away, climbing in and switching lights, as a writer plays them.
import test_tabs { BrowserTab, css, open_tab }
import ./helpers {
  buttons_for, checks, description, drawn, entry, last_move, open_example, open_world, play,
  route_to, tile,
}
import ./rules/helpers as builders { add_door, dark_hall, hall, under }
import ./rules/thing { Thing }
import ./rules/world { World, inside, max_things, player }

with test_tabs

const all_clear: List<Text> = ["The player can reach everything."]

// The player has shut the only lamp in a case.
fn shut_the_lamp_away(is_transparent: Bool) -> BrowserTab {
  var world = dark_hall()
  _ = world.add(Thing { name: "lamp", is_glowing: true }, inside(player))
  _ = world.add(Thing { name: "case", lid: :closed, is_fixed: true, is_transparent }, inside(hall))
  tab = open_world(world)
  expect buttons_for(tab, "lamp") == ["Drop the lamp"]
  play(tab, "case", "Open the case")
  play(tab, "lamp", "Put the lamp in the case")
  play(tab, "case", "Close the case")
  tab
}

test "a lamp that's put in a glass case still shines, and is back in hand on Restart" {
  tab = shut_the_lamp_away(true)
  expect description(tab)[2] == "You can see a closed case. In the case, out of reach, is a lamp."
  expect route_to(tab, "lamp") == ["Open the case"]
  tab.click("Restart")
  expect drawn(tab, "inside", "player") == ["lamp"]
}

test "a lamp that's put in an opaque case leaves it too dark, until that's taken back" {
  tab = shut_the_lamp_away(false)
  expect description(tab)[0] == "Darkness" and checks(tab)[0] == "It’s too dark"
  tab.click(each("Back", "Undo"))
  expect checks(tab) == all_clear
  expect last_move(tab) == "Move 2 › Put the lamp in the case"
}

test "a key that's put under a mat covers the coin too, and needs the mat's mark" {
  var world = World("hall")
  _ = world.add(Thing { name: "key" }, inside(player))
  mat = world.add(Thing { name: "mat", takes_under: true }, inside(hall))
  _ = world.add(Thing { name: "coin" }, under(mat))
  _ = world.add(Thing { name: "rock" }, inside(hall))
  tab = open_world(world)
  expect buttons_for(tab, "key") == ["Drop the key", "Put the key under the mat"]
  play(tab, "mat", "Lift the mat")
  play(tab, "key", "Put the key under the mat")
  expect description(tab)[2] == "You can see a mat and a rock."
  expect route_to(tab, "key") == ["Lift the mat"] and route_to(tab, "coin") == ["Lift the mat"]

  tab.reload()
  expect last_move(tab) == "Move 2 › Put the key under the mat"
  tab.click(tile("mat"))
  tab.click("Takes things under")
  expect last_move(tab) == "Move 1 › Lift the mat"
  expect tab.is_visible("Took back 1 move to make that change.")

  tab.click("Undo")
  tab.click("Restart")
  play(tab, "mat", "Take the mat")
  expect buttons_for(tab, "key") == ["Drop the key"]
}

test "a key goes in a carried bag or its box, and is used from there" {
  var world = World("hall")
  key = world.add(Thing { name: "key" }, inside(player))
  bag = world.add(Thing { name: "bag", lid: :open }, inside(player))
  _ = world.add(Thing { name: "box", lid: :open, is_climbable: true }, inside(bag))
  chest = world.add(Thing { name: "chest", lid: :locked, key, is_fixed: true }, inside(hall))
  _ = world.add(Thing { name: "coin" }, inside(chest))
  tab = open_world(world)
  expect buttons_for(tab, "key")
    == ["Drop the key", "Put the key in the bag", "Put the key in the box"]
  expect buttons_for(tab, "bag") == ["Close the bag", "Drop the bag"]
  expect buttons_for(tab, "box") == ["Close the box", "Take the box"]
  play(tab, "key", "Put the key in the bag")
  expect route_to(tab, "coin") == ["Unlock the chest with the key", "Open the chest"]
}

test "each mark offers its own put, and a lid always takes things in" {
  var world = World("hall")
  _ = world.add(Thing { name: "cup" }, inside(player))
  _ = world.add(Thing { name: "crate" }, inside(hall))
  tab = open_world(world)
  way = each("in", "on", "under")
  tab.click("Takes things {way}")
  expect tab.texts(css(".traits [aria-pressed=true]")) == ["Takes things {way}"]
  expect buttons_for(tab, "cup") == ["Drop the cup", "Put the cup {way} the crate"]

  tab.click(tile("crate"))
  tab.click("Closed")
  expect tab.is_disabled("Takes things in")
  expect tab.attribute("Takes things in", "aria-pressed") == "true"
}

test "a bed is climbed onto and crawled under, which uncovers the slipper" {
  var world = World("hall")
  bed = world.add(
    Thing { name: "bed", is_fixed: true, takes_on: true, takes_under: true },
    inside(hall),
  )
  _ = world.add(Thing { name: "slipper" }, under(bed))
  tab = open_world(world)
  expect buttons_for(tab, "bed") == ["Look under the bed"]
  tab.click("Climbable")
  if each(false, true) {
    play(tab, "bed", "Climb onto the bed")
    expect route_to(tab, "slipper") == ["Look under the bed"]
  }

  play(tab, "bed", "Crawl under the bed")
  expect description(tab)[1..]
    == ["You are under a bed, in the hall.", "Under the bed is a slipper."]
  expect buttons_for(tab, "bed") == ["Crawl out from under the bed", "Climb onto the bed"]
}

test "a put under a bed covers a player who's in a crate there, who can then only lift it" {
  var world = World("hall")
  _ = world.add(Thing { name: "candle", is_glowing: true }, inside(player))
  bed = world.add(
    Thing { name: "bed", takes_on: true, takes_under: true, is_climbable: true },
    inside(hall),
  )
  _ = world.add(Thing { name: "crate", takes_in: true, is_climbable: true }, under(bed))
  tab = open_world(world)
  play(tab, "bed", "Lift the bed")
  play(tab, "crate", "Climb into the crate")
  play(tab, "candle", "Put the candle under the bed")
  expect buttons_for(tab, "bed") == ["Lift the bed"]
  play(tab, "candle", "Take the candle")
  expect buttons_for(tab, "candle") == ["Drop the candle"]
}

const too_dark = "There are things in the cellar that no light can be brought to."
const lantern = Thing { name: "lantern", has_switch: true }
const cellar = 2

fn hall_and_cellar() -> World {
  var world = World("hall")
  _ = world.add(Thing { name: "cellar", kind: :room }, none)
  _ = world.add(Thing { name: "arch", kind: :door, leads_to: cellar }, inside(hall))
  world
}

test "a route switches a lantern on to find a coin, but not just to enter the cellar" {
  var world = hall_and_cellar()
  _ = world.add(Thing { name: "coin" }, inside(cellar))
  _ = world.add(lantern, inside(hall))
  tab = open_world(world)
  expect description(tab)[2] == "You can see an unlit lantern." and checks(tab) == all_clear
  expect route_to(tab, "cellar") == ["Go through the arch to the cellar"]
  expect route_to(tab, "coin")
    == ["Take the lantern", "Switch on the lantern", "Go through the arch to the cellar"]

  play(tab, "lantern", "Switch on the lantern")
  expect route_to(tab, "coin") == ["Take the lantern", "Go through the arch to the cellar"]
  play(tab, "lantern", "Take the lantern")
  play(tab, "arch", "Go through the arch to the cellar")
  play(tab, "lantern", "Switch off the lantern")
  expect route_to(tab, "coin") == ["Switch on the lantern"] and checks(tab) == all_clear
  play(tab, "lantern", "Drop the lantern")
  expect buttons_for(tab, "lantern").is_empty() and checks(tab) == ["It’s too dark", too_dark]
}

test "a route switches on the lantern in hand, and doesn't go round by a candle" {
  var world = hall_and_cellar()
  _ = world.add(lantern, inside(player))
  _ = world.add(Thing { name: "coin" }, inside(cellar))
  yard = world.add(Thing { name: "yard", kind: :room, is_glowing: true }, none)
  _ = add_door(edit world, "gate", hall, yard)
  _ = world.add(Thing { name: "candle", is_glowing: true }, inside(yard))
  tab = open_world(world)
  expect route_to(tab, "coin") == ["Switch on the lantern", "Go through the arch to the cellar"]
  expect route_to(tab, "cellar") == ["Go through the arch to the cellar"]
}

test "an unlit lantern in the cellar can't be found, and isn't needed by a player with a torch" {
  var world = hall_and_cellar()
  _ = world.add(Thing { name: "coin" }, inside(cellar))
  has_torch = each(false, true)
  _ = world.add(Thing { ..lantern, is_fixed: has_torch }, inside(cellar))
  if has_torch {
    _ = world.add(Thing { name: "torch", has_switch: true }, inside(player))
  }

  tab = open_world(world)
  if has_torch {
    expect route_to(tab, "coin") == ["Switch on the torch", "Go through the arch to the cellar"]
  } else {
    expect checks(tab) == ["It’s too dark", too_dark]
  }
}

test "a key is locked behind itself by way of the only lantern, whether that's on or off" {
  var world = hall_and_cellar()
  key = world.add(Thing { name: "key" }, inside(cellar))
  case = world.add(
    Thing { name: "case", lid: :locked, key, is_fixed: true, is_transparent: true },
    inside(hall),
  )
  _ = world.add(Thing { ..lantern, is_glowing: each(false, true) }, inside(case))
  tab = open_world(world)
  expect buttons_for(tab, "lantern").is_empty()
  expect tab.texts(css(".checks li p"))
    == ["Getting the key means unlocking the case, which takes that very key.", too_dark]
}

test "a fixed lamp is switched, and an edit to its glow takes the switching back" {
  var world = World("hall")
  _ = world.add(Thing { name: "lamp", is_fixed: true, is_glowing: true }, inside(hall))
  tab = open_world(world)
  expect buttons_for(tab, "lamp").is_empty()
  tab.click("Has a switch")
  play(tab, "lamp", "Switch off the lamp")
  expect tab.attribute("Glowing", "aria-pressed") == "false"
  expect buttons_for(tab, "lamp") == ["Switch on the lamp"]
  tab.click("Glowing")
  expect tab.is_visible("Took back 1 move to make that change.")
  expect buttons_for(tab, "lamp") == ["Switch off the lamp"]
}

test "a player hides in a wardrobe, and switches a lantern on in the dark" {
  var world = World("hall")
  _ = world.add(lantern, inside(player))
  _ = world.add(
    Thing { name: "wardrobe", lid: :open, is_fixed: true, is_climbable: true, takes_on: true },
    inside(hall),
  )
  tab = open_world(world)
  expect buttons_for(tab, "wardrobe")
    == ["Close the wardrobe", "Climb into the wardrobe", "Climb onto the wardrobe"]
  play(tab, "wardrobe", "Climb into the wardrobe")
  expect buttons_for(tab, "lantern")
    == ["Drop the lantern", "Switch on the lantern", "Put the lantern on the wardrobe"]

  play(tab, "wardrobe", "Close the wardrobe")
  expect description(tab)[0] == "Darkness"
  expect description(tab).last() == "You are carrying an unlit lantern."
  expect buttons_for(tab, "wardrobe") == ["Open the wardrobe"]
  expect buttons_for(tab, "lantern") == ["Drop the lantern", "Switch on the lantern"]
  play(tab, "lantern", "Switch on the lantern")
  expect description(tab)[1]
    == "You are in a closed wardrobe. The only light comes from the lantern."
}

test "the outline and the cutaway tell an unlit lantern from a lit one, and from a rock" {
  var world = World("hall")
  _ = world.add(lantern, inside(hall))
  _ = world.add(Thing { name: "rock" }, inside(hall))
  tab = open_world(world)
  expect tab.texts(css(".entry:has([aria-label=unlit])")) == ["lantern"]
  expect tab.texts(css(".tile:has([aria-label=unlit])")) == ["lantern"]
  play(tab, "lantern", "Switch on the lantern")
  expect tab.count(css("[aria-label=unlit]")) == 0
    and tab.texts(css(".tile.glowing")) == ["lantern"]
}

// The player holds a cup among shelves that each take things in three ways.
fn among_shelves(count: Int) -> World {
  var world = World("hall")
  shelf = Thing { name: "", takes_in: true, takes_on: true, takes_under: true }
  for number in 1..=count {
    _ = world.add(Thing { ..shelf, name: "shelf {number}" }, inside(hall))
  }

  _ = world.add(Thing { name: "cup" }, inside(player))
  world
}

fn listed_puts(tab: BrowserTab) -> List<Text> { tab.texts(css(".puts [role=option]")) }

test "six puts are buttons, and more are a list that can be searched" {
  tab = open_world(among_shelves(2))
  expect buttons_for(tab, "cup").size == 7 and listed_puts(tab).is_empty()
  tab.click("Add object")
  tab.type("Name", "Iron Horse")
  tab.click("Takes things on")
  expect buttons_for(tab, "cup") == ["Drop the cup"] and listed_puts(tab).size == 7

  tab.type("Find a place to put it", "on")
  expect listed_puts(tab)
    == ["Put the cup on the shelf 1", "Put the cup on the shelf 2", "Put the cup on Iron Horse"]
  tab.type("Find a place to put it", "cup")
  expect listed_puts(tab).is_empty() and tab.is_visible("No matches")
  tab.type("Find a place to put it", "hor")
  tab.press("enter")
  expect last_move(tab) == "Move 1 › Put the cup on Iron Horse"
  expect tab.texts(css(".options > button")) == ["Take the cup"] and tab.is_focused("Play a move")
}

test "on a phone, any of the most puts that a story can offer is found and tapped" {
  set_time_limit(2m)
  tab = open_world(among_shelves(max_things - 3))
  tab.resize(390, 800)
  tab.tap(tile("cup"))
  expect listed_puts(tab).size == 591
  expect tab.bounding_box(css(".options")).height < 320
  expect not tab.overflows_horizontally(css("html"))
  tab.type("Find a place to put it", "197 und")
  tab.tap(css(".puts [role=option]"))
  expect last_move(tab) == "Move 1 › Put the cup under the shelf 197"
}

test "the list of puts keeps up when a place or the thing itself is deleted" {
  tab = open_world(among_shelves(4))
  tab.click(tile("shelf 1"))
  tab.click("Delete")
  tab.click("Undo")
  tab.click(tile("cup"))
  expect listed_puts(tab).size == 12
  tab.click("Redo")
  expect listed_puts(tab).size == 9 and listed_puts(tab)[0] == "Put the cup in the shelf 2"
  tab.click("Delete")
  expect listed_puts(tab).is_empty()
}

test "the examples have things to put away, climb and switch" {
  tab = open_tab("/")
  play(tab, "letter", "Take the letter")
  expect buttons_for(tab, "letter") == [
    "Drop the letter",
    "Put the letter on the desk",
    "Put the letter under the desk",
    "Put the letter on the rug",
    "Put the letter under the rug",
  ]
  expect buttons_for(tab, "desk") == ["Climb onto the desk", "Crawl under the desk"]

  open_example(tab, "The Conjuror’s Trunk")
  expect description(tab).last() == "You are carrying a closed purse and an unlit lantern."
  play(tab, "lantern", "Switch on the lantern")
  expect description(tab)[1] == "You are in a closed trunk. The only light comes from the lantern."
}
