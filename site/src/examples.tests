import json
import test_tabs { open_tab }
import ./helpers { buttons_for, description, open_example, play }
import ./rules/exploring { explore }
import ./rules/problems { find_problems }

test "only the smuggler's story has problems" (example: Example) {
  expect find_problems(explore(example.story().start)).size
    == if example == :smuggler { 2 } else { 0 }
}

test "an example reads back from a file as it was" (example: Example) {
  expect json.try_decode<Story>(json.encode(example.story())) == example.story()
}

test "the one thing that starts unlit is the conjuror's lantern" (example: Example) {
  expect example.story().start.things.values().filter(it => it.is_unlit()).map(it => it.name)
    == if example == :conjuror { ["lantern"] } else { [] }
}

test "the examples have things to put away, climb and switch" with test_tabs {
  tab = open_tab("/")
  play(tab, "letter", "Take the letter")
  expect buttons_for(tab, "letter") == [
    "Drop the letter",
    "Put the letter on the desk",
    "Put the letter under the desk",
    "Put the letter on the rug",
    "Put the letter under the rug",
  ]
  expect buttons_for(tab, "desk") == ["Climb onto the desk", "Crawl under the desk"]

  open_example(tab, "The Conjuror’s Trunk")
  expect description(tab).last() == "You are carrying a closed purse and an unlit lantern."
  play(tab, "lantern", "Switch on the lantern")
  expect description(tab)[1] == "You are in a closed trunk. The only light comes from the lantern."
}
