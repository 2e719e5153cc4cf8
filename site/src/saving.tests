// Keeping a story in the browser, replacing it, and downloading and opening its file.
import test_tabs { css, open_tab }
import ./helpers { buttons_for, description, last_move, open_example, open_saved, open_story }
import ./rules/helpers as builders { hall, under }
import ./rules/story { Story }
import ./rules/thing { Thing }
import ./rules/world { World, inside, player }

with test_tabs

test "a story and its moves outlast a reload" {
  tab = open_tab("/")
  tab.type("Name", "oil lantern")
  tab.click("One step")
  tab.reload()
  expect description(tab)[1].ends_with("The only light comes from the oil lantern.")
  expect last_move(tab) == "Move 1 › Lift the rug"
}

test "a saved move that's no longer allowed is left out, and those before it can be taken back" {
  var start = World("hall")
  purse = start.add(Thing { name: "purse", lid: :closed }, inside(player))
  trunk = start.add(Thing { name: "trunk", lid: :closed }, inside(hall))
  _ = start.add(Thing { name: "coin" }, under(trunk))
  start.move(player, inside(trunk))
  story = Story { title: "", start, moves: [:open(purse), :lift(trunk), :open(trunk)] }

  tab = open_story(story)
  expect last_move(tab) == "Move 1 › Open the purse"
  tab.click(each("Back", "Restart"))
  expect last_move(tab).starts_with("Pick anything")
}

// As the page saved it before there were marks for putting, climbing and switching.
const older_story = `{"title":"Old","start":{"things":[[1,{"name":"hall","kind":"room","note":"","lid":"lidless","is_transparent":false,"is_glowing":true,"is_fixed":false,"is_lifted":false}],[0,{"name":"player","kind":"player","note":"","lid":"lidless","is_transparent":false,"is_glowing":false,"is_fixed":false,"is_lifted":false}],[2,{"name":"mat","kind":"object","note":"","lid":"lidless","is_transparent":false,"is_glowing":false,"is_fixed":false,"is_lifted":false}],[3,{"name":"key","kind":"object","note":"","lid":"lidless","is_transparent":false,"is_glowing":false,"is_fixed":false,"is_lifted":false}]],"nesting":{"spots":[[1,{"depth":0}],[0,{"place":{"holder":1,"relation":"inside"},"depth":1}],[2,{"place":{"holder":1,"relation":"inside"},"depth":1}],[3,{"place":{"holder":2,"relation":"under"},"depth":2}]]},"ids":[1,0,2,3],"next_id":4},"moves":[{"lift":2},{"pick_up":3}]}`

test "an older story opens with its moves, and with every newer mark off" {
  tab = open_saved(older_story)
  expect last_move(tab) == "Move 2 › Take the key"
  expect buttons_for(tab, "key") == ["Drop the key"] and buttons_for(tab, "mat") == ["Take the mat"]
  expect tab.count(css(".traits [aria-pressed=false]")) == 8
}

// As the page saved it while a key had to be taken out of its bag.
const story_with_a_key_taken_out = `{"title":"Old","start":{"things":[[1,{"name":"hall","kind":"room","note":"","lid":"lidless","is_transparent":false,"is_glowing":true,"is_fixed":false,"is_lifted":false,"takes_in":false,"takes_on":false,"takes_under":false,"is_climbable":false,"has_switch":false}],[0,{"name":"player","kind":"player","note":"","lid":"lidless","is_transparent":false,"is_glowing":false,"is_fixed":false,"is_lifted":false,"takes_in":false,"takes_on":false,"takes_under":false,"is_climbable":false,"has_switch":false}],[2,{"name":"bag","kind":"object","note":"","lid":"open","is_transparent":false,"is_glowing":false,"is_fixed":false,"is_lifted":false,"takes_in":false,"takes_on":false,"takes_under":false,"is_climbable":false,"has_switch":false}],[3,{"name":"key","kind":"object","note":"","lid":"lidless","is_transparent":false,"is_glowing":false,"is_fixed":false,"is_lifted":false,"takes_in":false,"takes_on":false,"takes_under":false,"is_climbable":false,"has_switch":false}],[4,{"name":"chest","kind":"object","note":"","lid":"locked","key":3,"is_transparent":false,"is_glowing":false,"is_fixed":true,"is_lifted":false,"takes_in":false,"takes_on":false,"takes_under":false,"is_climbable":false,"has_switch":false}]],"nesting":{"spots":[[1,{"depth":0}],[0,{"place":{"holder":1,"relation":"inside"},"depth":1}],[2,{"place":{"holder":0,"relation":"inside"},"depth":2}],[3,{"place":{"holder":2,"relation":"inside"},"depth":3}],[4,{"place":{"holder":1,"relation":"inside"},"depth":1}]]},"ids":[1,0,2,3,4],"next_id":5},"moves":[{"pick_up":3},{"unlock":[4,3]},{"lock":[4,3]},{"put_away":[3,{"holder":2,"relation":"inside"}]}]}`

test "a story that took its key out of a bag to use it opens with all of its moves" {
  tab = open_saved(story_with_a_key_taken_out)
  expect last_move(tab) == "Move 4 › Put the key in the bag"
  expect buttons_for(tab, "chest") == ["Unlock the chest with the key"]
}

test "the writer's own story is only replaced if they agree" {
  tab = open_tab("/")
  tab.type("Story title", "Mine")
  open_example(tab, "A New Story")
  tab.click("Cancel")
  expect tab.value("Story title") == "Mine"

  open_example(tab, "A New Story")
  tab.click("Replace")
  expect description(tab) == ["First room", "You are in the first room."]
  tab.click("Undo")
  expect tab.value("Story title") == "Mine"
}

test "a downloaded story opens in another browser, unless it has been made to hold itself" {
  tab = open_tab("/")
  tab.type("Story title", "Mine")
  tab.click("Download")
  file = tab.downloads()[0]
  expect file.name == "Mine.json"

  other = open_tab("/", browser: "other")
  looped = file.text().replace(`"holder":4`, `"holder":7`)
  other.add_file("looped.json", "application/json", looped.bytes)
  other.type(css("input[type=file]"), "looped.json")
  expect other.has_text(css(".toasts"), "That file isn’t a story")
  other.add_file(file.name, "application/json", file.body)
  other.type(css("input[type=file]"), file.name)
  expect other.value("Story title") == "Mine"
}

test "a download is named for the title without the spaces around it, or else story" {
  (title, name) = each(("   ", "story.json"), (" The Keep ", "The Keep.json"))
  tab = open_story(Story { title, start: World("hall") })
  tab.click("Download")
  expect tab.downloads().map(file => file.name) == [name]
}

test "the page says so if what was saved can't be read, and works when nothing can be saved" {
  tab = open_saved("\{")
  expect tab.has_text(css(".stage .alert"), "couldn’t be read")
  tab.set_storage_full(true)
  tab.click("One step")
  tab.click("One step")
  expect last_move(tab) == "Move 2 › Take the silver key"
}
