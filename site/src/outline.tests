// The outline's rows, and adding and moving things there.
import test_tabs { css, open_tab }
import ./helpers { checks, description, drawn, entry, tile }

with test_tabs

test "the outline lists everything under its holder, and says how it's held" {
  tab = open_tab("/")
  expect tab.texts(css(".entry"))[..9] == [
    "study", "player", "desk", "glass case on top", "brass lamp inside", "letter on top", "rug",
    "silver key beneath", "oak door",
  ]
  expect tab.texts(css(".entry:has([data-awareness=in_sight])")) == ["brass lamp inside"]
  expect tab.texts(css(".entry:has([aria-label=locked])")) == ["glass case on top", "trapdoor"]
  expect tab.texts(css(".entry:has([aria-label=glowing])")) == ["brass lamp inside", "gallery"]
  expect checks(tab) == ["The player can reach everything."]
}

test "a thing can't be dragged into what it holds, or into a door" {
  tab = open_tab("/")
  before = description(tab)
  tab.drag(entry("desk"), entry("brass lamp"))
  tab.drag(entry("letter"), entry("oak door"))
  expect description(tab) == before
  expect tab.has_text(css(".toasts"), "That can’t go there.")
}

test "a new object goes inside a container, and beside anything else" {
  tab = open_tab("/")
  tab.click(entry("glass case"))
  tab.click("Add object")
  expect drawn(tab, "inside", "glass case") == ["brass lamp", "new object"]
  tab.click(entry("letter"))
  tab.click("Add object")
  expect drawn(tab, "on", "desk") == ["glass case", "letter", "new object 2"]
}

test "a new room comes with a door to it" {
  tab = open_tab("/")
  tab.click("Add room")
  expect tab.texts(tile("new door")) == ["new door to new room", "new door to study"]
  expect tab.texts(css(".route li"))
    == ["Open the new door", "Go through the new door to the new room"]
}

test "a new door leads to another room" {
  tab = open_tab("/")
  tab.click("Add door")
  expect tab.texts(tile("new door")) == ["new door to vault", "new door to study"]
}

test "the keys reorder a thing without changing how it's held, and fold a branch" {
  tab = open_tab("/")
  tab.click(entry("letter"))
  tab.press("alt+shift+up")
  expect drawn(tab, "on", "desk") == ["letter", "glass case"]

  tab.click(entry("desk"))
  tab.press("left")
  expect not tab.is_visible(entry("letter"))
  tab.click(tile("letter"))
  expect tab.is_visible(entry("letter"))
}
