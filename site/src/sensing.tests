// What the page says that the player can see, touch and carry, and why not.
import test_tabs { css, open_tab }
import ./helpers { checks, description, lit_rooms, sensed, tile, verdicts }

with test_tabs

test "making the case opaque puts the study in darkness, and opening it brings the lamp in reach" {
  tab = open_tab("/")
  tab.click(tile("glass case"))
  tab.click("Transparent")
  expect description(tab) == [
    "Darkness",
    "It is pitch dark, and you can’t see a thing.",
    "Within reach, along the wall, is a closed oak door.",
  ]
  expect sensed(tab, "sight").is_empty() and sensed(tab, "touch") == ["oak door"]
  expect tab.texts(css(".tile[data-awareness=felt][data-kind=door]"))
    == ["oak door to gallery", "oak door to study"]
  expect lit_rooms(tab) == ["Gallery lit"] and verdicts(tab)[0] == "Can’t see: too dark"

  tab.click("Open")
  expect sensed(tab, "carry") == ["rug", "brass lamp", "letter"]
}

test "the player can be placed inside the case, and sees out but can't reach out" {
  tab = open_tab("/")
  tab.click(tile("glass case"))
  tab.click("In it")
  expect description(tab)[1].starts_with("You are in a closed glass case, on a desk, in the study.")
  expect sensed(tab, "touch") == ["glass case", "brass lamp"]
  expect checks(tab)[0] == "A key is locked behind itself"
  tab.click(tile("letter"))
  expect verdicts(tab)[1] == "Can’t touch: the player is locked in the glass case"
}

test "a fixed thing can be touched but not carried" {
  tab = open_tab("/")
  tab.click(tile("letter"))
  tab.click("Fixed")
  expect verdicts(tab) == ["Can see", "Can touch", "Can’t carry: fixed in place"]
  expect sensed(tab, "carry") == ["rug"]
}
