// Which key the page blames, for a player who's locked inside one.
import test_tabs
import ./helpers { checks, open_world, route_to }
import ./rules/helpers as builders { hall }
import ./rules/thing { Lid, Thing }
import ./rules/world { World, inside, player }

with test_tabs

// The key to a vault is in it, beside a cage whose key is the vault itself.
fn vault_and_cage(cage_lid: Lid, is_caged: Bool = true) -> World {
  var world = World("hall")
  key = world.add(Thing { name: "key" }, inside(hall))
  vault = world.add(Thing { name: "vault", lid: :locked, key }, inside(hall))
  world.move(key, inside(vault))
  _ = world.add(Thing { name: "lamp", is_glowing: true }, inside(vault))
  cage = world.add(Thing { name: "cage", lid: cage_lid, key: vault }, inside(vault))
  if is_caged { world.move(player, inside(cage)) }
  world
}

test "a key isn't blamed for the lock of a vault that the player is already in" {
  expect checks(open_world(vault_and_cage(:locked)))[1..]
    == ["The player can’t pick up the vault to unlock the cage."]
}

test "with the cage only closed, the key in the vault is a step away" {
  tab = open_world(vault_and_cage(:closed))
  expect checks(tab) == ["The player can reach everything."]
  expect route_to(tab, "key") == ["Open the cage"]
}

test "the key in the vault is blamed once the player is outside" {
  expect checks(open_world(vault_and_cage(:locked, is_caged: false))) == [
    "A key is locked behind itself",
    "Getting the key means unlocking the vault, which takes that very key.",
  ]
}
