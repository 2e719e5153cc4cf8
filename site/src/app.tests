// The page as a whole: its first screen, README.md's example, a phone, and clicking at random.
import test_tabs { css, open_tab, wait }
import ./helpers {
  all_clear, checks, description, drawn, entry, lit_rooms, route_to, sensed, tile, verdicts,
}

with test_tabs

test "the lamp in its case lights the study, and is in sight but out of reach" {
  tab = open_tab("/")
  expect description(tab) == [
    "Study",
    "You are in the study. Rain ticks against the shutters. The only light comes from the brass lamp.",
    "You can see a desk and a rug. On the desk are a closed glass case and a letter. In the glass case, out of reach, is a brass lamp. The lamp burns without a flicker. One corner of the rug won’t lie flat.",
    "The way out is a closed oak door.",
  ]
  expect sensed(tab, "sight") == ["desk", "rug", "glass case", "brass lamp", "letter", "oak door"]
  expect sensed(tab, "touch") == ["desk", "rug", "glass case", "letter", "oak door"]
  expect sensed(tab, "carry") == ["rug", "letter"]
}

test "README.md's example works as it's shown" {
  tab = open_tab("/")
  tab.click(entry("desk"))
  tab.click("On it")
  expect description(tab)[1..] == [
    "You are on a desk, in the study. Rain ticks against the shutters. The only light comes from the brass lamp.",
    "You can see a rug. On the desk are a closed glass case and a letter. In the glass case, out of reach, is a brass lamp. The lamp burns without a flicker. One corner of the rug won’t lie flat.",
    "The way out is a closed oak door.",
  ]

  expect route_to(tab, "brass lamp") == [
    "Lift the rug",
    "Take the silver key",
    "Unlock the glass case with the silver key",
    "Open the glass case",
  ]
  expect verdicts(tab)[..2] == ["Can see", "Can’t touch: locked in the glass case"]

  tab.click(entry("silver key"))
  tab.type("Holder", "glass case")
  expect checks(tab) == [
    "A key is locked behind itself",
    "Getting the silver key means unlocking the glass case, which takes that very key.",
    "It’s too dark",
    "There are things in the vault that no light can be brought to.",
  ]

  tab.click("Undo")
  expect checks(tab) == all_clear
}

test "the cutaway shows where things are, where the light falls and what the player senses" {
  tab = open_tab("/")
  expect drawn(tab, "on", "desk") == ["glass case", "letter"]
  expect drawn(tab, "inside", "glass case") == ["brass lamp"]
  expect drawn(tab, "under", "rug") == ["silver key"]
  expect lit_rooms(tab) == ["Study lit", "Gallery lit"]
  expect tab.count(css("[data-pile='glass case'] .side.lit")) == 1
  expect tab.count(css("[data-pile=sarcophagus] .side.lit")) == 0
  expect tab.texts(css(".tile[data-awareness=in_sight]")) == ["brass lamp"]
  expect tab.attribute(tile("silver key"), "data-awareness") == "unknown"
  expect tab.texts(css(".tile:has(.padlock)"))
    == ["glass case", "trapdoor to vault", "trapdoor to gallery"]
  expect tab.texts(tile("trapdoor")) == ["trapdoor to vault", "trapdoor to gallery"]
}

test "on a phone, a tap shows the thing's route, and the story is one tap back" {
  tab = open_tab("/")
  tab.resize(390, 800)
  expect description(tab)[0] == "Study" and not tab.is_visible("Play")
  tab.tap(tile("brass lamp"))
  tab.tap("One step")
  tab.tap("Story")
  expect sensed(tab, "touch").has("silver key")
  tab.tap("Outline")
  tab.tap("Add object")
  expect tab.is_focused("Name")
  expect not tab.overflows_horizontally(css("html"))
}

test "the cutaway scrolls to keep the player in view" {
  tab = open_tab("/")
  tab.resize(390, 800)
  tab.tap("Outline")
  tab.click(entry("vault"))
  tab.click("In it")
  tab.click(css(".room-name", showing: "Study"))
  tab.click("In it")
  tab.click("Undo")
  wait(1s)
  expect tab.bounding_box(tile("player")).overlaps(tab.bounding_box(css(".rooms")))
}

test "no clicking about breaks the page" {
  set_time_limit(3m)
  open_tab("/").run_random_steps(60)
}
