// The problems that the page lists, and the dead end of a thing that can never be reached.
import test_tabs { open_tab }
import ./helpers { checks, dead_end_of, drawn, entry, open_example, open_world, route_to, tile }
import ./rules/helpers as builders { hall }
import ./rules/thing { Lid, Thing }
import ./rules/world { World, inside, player }

with test_tabs

test "dragging a key into its own case is caught" {
  tab = open_tab("/")
  tab.drag(entry("silver key"), entry("glass case"))
  expect drawn(tab, "inside", "glass case") == ["brass lamp", "silver key"]
  expect checks(tab) == [
    "A key is locked behind itself",
    "Getting the silver key means unlocking the glass case, which takes that very key.",
    "It’s too dark",
    "There are things in the vault that no light can be brought to.",
  ]

  expect dead_end_of(tab, "brass lamp").last() == "So the silver key can never be had."
}

test "the smuggler's ring of keys is reported, and goes once it's mended" {
  tab = open_tab("/")
  open_example(tab, "The Smuggler’s Mistake")
  expect checks(tab) == [
    "A key is locked behind itself",
    "Getting the small key means unlocking the strongbox and the cellar door, and the strongbox takes that very key.",
    "A key is locked behind itself",
    "Getting the cellar key means unlocking the cellar door and the strongbox, and the cellar door takes that very key.",
  ]

  tab.click(tile("small key"))
  tab.type("Holder", "ship’s cat")
  expect checks(tab) == ["The player can reach everything."]
}

test "a door can be led elsewhere, which cuts a room off" {
  tab = open_tab("/")
  tab.click(entry("trapdoor"))
  tab.type("Leads to", "nowhere")
  expect checks(tab) == ["A room is cut off", "No doors lead the player to the vault."]
  tab.type("Leads to", "vault")
  expect checks(tab) == ["The player can reach everything."]
}

// The key to a vault is in it, beside a cage whose key is the vault itself.
fn vault_and_cage(cage_lid: Lid, is_caged: Bool = true) -> World {
  var world = World("hall")
  key = world.add(Thing { name: "key" }, inside(hall))
  vault = world.add(Thing { name: "vault", lid: :locked, key }, inside(hall))
  world.move(key, inside(vault))
  _ = world.add(Thing { name: "lamp", is_glowing: true }, inside(vault))
  cage = world.add(Thing { name: "cage", lid: cage_lid, key: vault }, inside(vault))
  if is_caged { world.move(player, inside(cage)) }
  world
}

test "a key isn't blamed for the lock of a vault that the player is already in" {
  expect checks(open_world(vault_and_cage(:locked)))[1..]
    == ["The player can’t pick up the vault to unlock the cage."]
}

test "with the cage only closed, the key in the vault is a step away" {
  tab = open_world(vault_and_cage(:closed))
  expect checks(tab) == ["The player can reach everything."]
  expect route_to(tab, "key") == ["Open the cage"]
}

test "the key in the vault is blamed once the player is outside" {
  expect checks(open_world(vault_and_cage(:locked, is_caged: false))) == [
    "A key is locked behind itself",
    "Getting the key means unlocking the vault, which takes that very key.",
  ]
}

test "a dead end is followed to a lock that no key fits, which is the one problem" {
  var world = World("hall")
  tin = world.add(Thing { name: "tin", lid: :locked }, inside(hall))
  key = world.add(Thing { name: "key" }, inside(tin))
  chest = world.add(Thing { name: "chest", lid: :locked, key }, inside(hall))
  _ = world.add(Thing { name: "coin" }, inside(chest))
  tab = open_world(world)
  expect checks(tab) == ["A lock has no key", "The tin is locked, and no key fits."]
  expect dead_end_of(tab, "coin") == [
    "The way to the coin is barred by the chest, which takes the key.",
    "The way to the key is barred by the tin, which no key fits.",
  ]
}

test "a dead end is followed to a key that can't be carried, which is the one problem" {
  var world = World("hall")
  anvil = world.add(Thing { name: "anvil", is_fixed: true }, inside(hall))
  chest = world.add(Thing { name: "chest", lid: :locked, key: anvil }, inside(hall))
  _ = world.add(Thing { name: "coin" }, inside(chest))
  tab = open_world(world)
  expect checks(tab)
    == ["A key can’t be carried", "The player can’t pick up the anvil to unlock the chest."]
  expect dead_end_of(tab, "coin") == [
    "The way to the coin is barred by the chest, which takes the anvil.",
    "The player can’t pick up the anvil.",
  ]
}
