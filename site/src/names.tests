// How a writer's names come out on the page: their articles, and "is" or "are".
import test_tabs { BrowserTab, css, open_tab, role }
import unicode
import ./examples { Example }
import ./helpers { buttons_for, checks, description, entry, open_world, sensed, tile }
import ./rules/helpers as builders { dark_hall, hall, hall_with_rug }
import ./rules/thing { Thing }
import ./rules/world { World, inside, player }

with test_tabs

test "a brass key is introduced with one article, once the rug is lifted" {
  tab = open_world(hall_with_rug("The brass key is under it.", ["iron key"], ["a brass key"]))
  expect description(tab)[2] == "You can see a rug and an iron key."
  tab.click(tile("rug"))
  tab.click(role(:button, "Lift the rug"))
  expect description(tab)[2]
    == "You can see a rug and an iron key. The brass key is under it. Under the rug is a brass key."
}

test "some water is singular, is taken as the water, and is listed as it was typed" {
  var world = World("hall")
  bottle =
    world.add(Thing { name: "glass bottle", lid: :closed, is_transparent: true }, inside(hall))
  _ = world.add(Thing { name: "some water" }, inside(bottle))
  tab = open_world(world)
  expect description(tab)[2].ends_with("In the glass bottle, out of reach, is some water.")
  tab.click(tile("glass bottle"))
  tab.click(role(:button, "Open the glass bottle"))
  expect buttons_for(tab, "some water") == ["Take the water"]
  expect sensed(tab, "sight") == ["glass bottle", "some water"]
  expect tab.texts(tile("some water")) == ["some water"]
  expect tab.texts(css(".entry .name")).has("some water inside")
}

test "the and your stay, and a becomes the even before a capital" {
  var world = World("hall")
  _ = world.add(Thing { name: "the Sword of Dawn" }, inside(hall))
  _ = world.add(Thing { name: "a Persian rug" }, inside(hall))
  _ = world.add(Thing { name: "your diary", lid: :closed }, inside(hall))
  tab = open_world(world)
  expect description(tab)[2]
    == "You can see the Sword of Dawn, a Persian rug and your closed diary."
  expect buttons_for(tab, "the Sword of Dawn") == ["Take the Sword of Dawn"]
  expect buttons_for(tab, "a Persian rug") == ["Take the Persian rug"]
  expect buttons_for(tab, "your diary").has("Open your diary")
}

test "an urn's article agrees with open or closed, and some coins are plural" {
  var world = World("hall")
  urn = world.add(Thing { name: "an urn", lid: :closed }, inside(hall))
  _ = world.add(Thing { name: "some coins" }, inside(urn))
  tab = open_world(world)
  expect description(tab)[2] == "You can see a closed urn."
  tab.click(tile("an urn"))
  tab.click(role(:button, "Open the urn"))
  expect description(tab)[2] == "You can see an open urn. In the urn are some coins."
}

test "a name with no article of its own is given one, unless it has a capital" {
  var world = World("hall")
  for name in ["theatre ticket", "water", "Excalibur", "anvil"] {
    _ = world.add(Thing { name }, inside(hall))
  }

  expect description(open_world(world))[2]
    == "You can see a theatre ticket, a water, Excalibur and an anvil."
}

test "a or an goes by how a name sounds, and a lens is one thing" {
  var world = World("hall")
  for name in ["unicorn", "heirloom", "ewer", "umbrella", "lens", "one-eyed doll"] {
    _ = world.add(Thing { name }, inside(hall))
  }

  expect description(open_world(world))[2]
    == "You can see a unicorn, an heirloom, a ewer, an umbrella, a lens and a one-eyed doll."
}

const articles: List<Text> = ["a", "an", "some", "the", "your"]

// Each article on the screen that has another after it, with or without "open" or "closed" between.
fn doubled_articles(tab: BrowserTab) -> List<Text> {
  words = unicode.words(unicode.lower(tab.screen())).filter(it => it != "open" and it != "closed")
  var doubled = List<Text>()
  for i in 1..words.size {
    if articles.has(words[i - 1]) and articles.has(words[i]) {
      doubled.push("{words[i - 1]} {words[i]}")
    }
  }

  doubled
}

test "nothing on the page has two articles, whichever thing is picked or deleted" {
  set_time_limit(2m)
  var world = Example.smuggler.story().start
  things = world.ids.filter(id => id != player)
  for i, id in things {
    name = "{articles[i % articles.size]} {world.name_of(id)}"
    world.replace(id, Thing { ..world.at(id), name })
  }

  tab = open_world(world)
  for id in things {
    tab.click(entry(world.name_of(id)))
    expect doubled_articles(tab) == []
  }

  tab.click("Delete")
  expect tab.is_visible("Deleted the cellar door.") and doubled_articles(tab) == []
}

test "the name field says how to set an article" {
  hint = "Begin with “a”, “an”, “some”, “the” or “your” to set its article, as in “some water”."
  tab = open_world(World("hall"))
  expect tab.is_visible(hint)
  tab.type("Name", "your study")
  expect description(tab) == ["Your study", "You are in your study."]
  tab.click(tile("player"))
  expect not tab.is_visible(hint)
}

const stairs = Thing { name: "stairs", kind: :door }

fn way_out(take world: World, doors: [Thing]) -> Text? {
  yard = world.add(Thing { name: "yard", kind: :room }, none)
  for door in doors {
    _ = world.add(Thing { ..door, leads_to: yard }, inside(hall))
  }

  description(open_world(world)).last()
}

test "one door is the way out, whatever its name" {
  (doors, said): (List<Thing>, Text) = each(
    ([stairs], "The way out is some stairs."),
    (
      [Thing { name: "double doors", kind: :door, lid: :closed }],
      "The way out is some closed double doors.",
    ),
    (
      [stairs, Thing { name: "gate", kind: :door, lid: :closed }],
      "The ways out are some stairs and a closed gate.",
    ),
  )
  expect way_out(World("hall"), doors) == said
}

test "stairs that are felt in the dark are still plural" {
  expect way_out(dark_hall(), [stairs]) == "Within reach, along the wall, are some stairs."
}

test "several doors that are felt in the dark are along the walls" {
  expect way_out(dark_hall(), [Thing { name: "gate", kind: :door, lid: :closed }, stairs])
    == "Within reach, along the walls, are a closed gate and some stairs."
}

test "a name that's typed with a is singular, unless it counts its noun" {
  (name, verb) = each(
    ("a thermos", "is"),
    ("a series of maps", "is"),
    ("a few coins", "are"),
    ("a great many coins", "are"),
    ("a dozen eggs", "are"),
    ("some coins", "are"),
    ("some water", "is"),
  )
  var world = World("hall")
  box = world.add(Thing { name: "box", lid: :open }, inside(hall))
  _ = world.add(Thing { name }, inside(box))
  expect description(open_world(world))[2] == "You can see an open box. In the box {verb} {name}."
}

test "a thermos is still singular when it's shown with the" {
  var world = World("hall")
  thermos = world.add(Thing { name: "a thermos", lid: :locked }, inside(hall))
  _ = world.add(Thing { name: "coin" }, inside(thermos))
  expect checks(open_world(world))
    == ["A lock has no key", "The thermos is locked, and no key fits."]
}

test "a thing whose name is wiped is still described" {
  tab = open_tab("/")
  tab.type("Name", " ")
  expect description(tab)[1].ends_with("The only light comes from the nameless thing.")
}
