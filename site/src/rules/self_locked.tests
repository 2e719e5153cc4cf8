// README.md's rule for a key that's locked behind itself, worked out by brute force in the model.
import ./model { Model }
import ./problems { find_problems }
import ./random_worlds { random_puzzle, random_world, with_keys_stowed, with_the_player_boxed_in }

// Whether these keys' own locks are enough to keep all of them out of reach.
fn is_deadlock(model: Model, keys: [Id]) -> Bool {
  found = model.reached_by_picking(fitting => not keys.any(key => fitting == key))
  not keys.any(key => found.has(key))
}

// Whether a lock that `other` fits is round a key, or on every way to it.
fn is_behind(model: Model, key: Id, other: Id) -> Bool {
  is_boxed_in = model.places_between(key).any(place => {
    holder = model.items[place.holder]
    place.relation == :inside and holder.lid == :locked and holder.key == other
  })

  lit = model.with_a_halo()
  var sealed = copy lit
  for edit item in sealed.items {
    if item.lid != :locked { continue }
    if item.key == other { item.key = none } else { item.lid = :closed }
  }

  is_boxed_in or (lit.reached_by_picking(_ => true).has(key) and not sealed.reached().has(key))
}

// The keys that are behind their own locks, or behind those of keys that are, and so on.
fn keys_in_rings(model: Model, missing: [Id]) -> List<Id> {
  var behind = Set<(Id, Id)>()
  for key in missing {
    for other in missing.filter(it => is_behind(model, key, it)) { behind.add((key, other)) }
  }

  for middle in missing {
    for key in missing.filter(it => behind.has((it, middle))) {
      for other in missing.filter(it => behind.has((middle, it))) { behind.add((key, other)) }
    }
  }

  missing.filter(key => behind.has((key, key)))
}

// Every deadlock that has no smaller one within it.
fn knots(model: Model, keys: [Id]) -> List<List<Id>> {
  with_no_locks = model.reached_by_picking(_ => true)
  var groups: List<List<Id>> = [[]]
  for key in keys.filter(it => with_no_locks.has(it)) { groups += groups.map(it => it + [key]) }
  deadlocks = groups[1..].filter(group => is_deadlock(model, group))
  deadlocks.filter(
    group => not deadlocks.any(other => other != group and other.all(key => group.has(key)))
  )
}

// `certain` keys have to be named, and so does at least one of each knot.
data Verdict { certain: List<Id>, knots: List<List<Id>> }

fn judge(model: Model) -> Verdict {
  found = model.reached()
  missing = model.ids().filter(
    id => not found.has(id) and model.items.any(item => item.lid == :locked and item.key == id)
  )

  // A key that can't be carried is a problem of another kind.
  suspects = missing.filter(key => not model.items[key].is_fixed and not model.holds(key, player))
  in_rings = keys_in_rings(model, missing)
  Verdict {
    certain: suspects.filter(
      key => in_rings.has(key) or model.reached_by_picking(fitting => fitting == key).has(key)
    ),
    knots: knots(model, suspects) + knots(model.with_a_halo(), suspects),
  }
}

fn check_named_keys(world: World) {
  model = Model(world)
  var named = List<Id>()
  for problem in find_problems(explore(world)) {
    :key_behind_itself(key, locks) = problem else continue
    named.push(key)
    expect model.items[locks[0]].key == key and Set.of(locks).size == locks.size
    expect locks.all(lock => model.items[lock].lid == :locked)
  }

  verdict = judge(model)
  for key in verdict.certain { expect named.has(key) }
  for knot in verdict.knots { expect knot.any(key => named.has(key)) }
  for key in named {
    expect verdict.certain.has(key) or verdict.knots.any(knot => knot.has(key))
  }
}

test "each key that's locked behind itself is named, and no other is" (seed: u64) {
  set_time_limit(2m)
  check_named_keys(random_world(seed))
  check_named_keys(random_puzzle(seed))
  check_named_keys(with_keys_stowed(random_puzzle(seed), seed))
}

test "just the keys behind themselves are named when the player is shut in things that are keys" (
  seed: u64,
) {
  set_time_limit(2m)
  check_named_keys(with_the_player_boxed_in(random_world(seed), seed))
  check_named_keys(with_the_player_boxed_in(random_puzzle(seed), seed))
}
