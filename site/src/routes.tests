// The route to what's picked, and following it with One step and Play.
import test_tabs { css, open_tab, role, wait }
import ./helpers { description, drawn, last_move, lit_rooms, sensed, steps, tile, verdicts }

with test_tabs

test "the route to the lamp is ticked off a step at a time" {
  tab = open_tab("/")
  expect verdicts(tab)
    == ["Can see", "Can’t touch: locked in the glass case", "Can’t carry: out of reach"]
  expect steps(tab) == [
    "Lift the rug",
    "Take the silver key",
    "Unlock the glass case with the silver key",
    "Open the glass case",
  ]

  tab.click("One step")
  tab.click("One step")
  expect tab.texts(css(".route .taken")) == ["Lift the rug", "Take the silver key"]
  expect last_move(tab) == "Move 2 › Take the silver key" and tab.is_visible("2 steps away")
  expect drawn(tab, "inside", "player") == ["silver key"]

  tab.click("Back")
  expect tab.texts(css(".route [aria-current]")) == ["Take the silver key"]
  tab.click("Play")
  wait(3s)
  expect verdicts(tab) == ["Can see", "Can touch", "Can carry"]
  expect tab.is_visible("Reached in 4 steps")
}

test "the route to the crown brings both keys and the lamp, and the light moves with it" {
  tab = open_tab("/")
  tab.click(tile("jade crown"))
  expect verdicts(tab)[0] == "Can’t see: away in the vault"
  expect steps(tab) == [
    "Lift the rug",
    "Take the silver key",
    "Unlock the glass case with the silver key",
    "Open the glass case",
    "Take the brass lamp",
    "Open the oak door",
    "Go through the oak door to the gallery",
    "Open the sarcophagus",
    "Look under the mummy",
    "Take the iron key",
    "Unlock the trapdoor with the iron key",
    "Open the trapdoor",
    "Go through the trapdoor to the vault",
    "Open the sea chest",
  ]

  tab.click("Play")
  wait(15s)
  expect description(tab)[0] == "Vault" and sensed(tab, "carry").has("jade crown")
  expect lit_rooms(tab) == ["Gallery lit", "Vault lit"]
  tab.click("Restart")
  expect description(tab)[0] == "Study" and lit_rooms(tab) == ["Study lit", "Gallery lit"]
}

test "a route stops playing when it's paused, or when the writer does something else" {
  tab = open_tab("/")
  tab.click("Play")
  tab.click("Pause")
  wait(5s)
  expect last_move(tab) == "Move 1 › Lift the rug"

  tab.click("Play")
  tab.click("Back")
  wait(5s)
  expect last_move(tab) == "Move 1 › Lift the rug"

  tab.click("Play")
  tab.click(tile("scarab"))
  wait(5s)
  expect last_move(tab) == "Move 2 › Take the silver key"
}

test "moves of the writer's own change the route" {
  tab = open_tab("/")
  tab.click(tile("rug"))
  expect tab.texts(css(".options button")) == ["Lift the rug", "Take the rug"]
  tab.click(role(:button, "Take the rug"))
  tab.click(tile("brass lamp"))
  expect steps(tab)[0] == "Take the silver key"

  tab.click("Make this the start")
  expect last_move(tab).starts_with("Pick anything")
  expect description(tab).last() == "You are carrying a rug. One corner of the rug won’t lie flat."
}
