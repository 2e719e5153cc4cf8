import random
import ./model { Model }
import ./random_worlds { random_world, with_keys_stowed }

// Everything that a player could try, including with the wrong key.
fn every_attempt(world: World, id: Id) -> List<Action> {
  var attempts: List<Action> = [:open(id), :close(id), :lift(id), :pick_up(id), :drop(id)]
  attempts.append([:climb_out(id), :go_through(id), :switch_on(id), :switch_off(id)])
  for key in world.ids { attempts.append([:unlock(id, key), :lock(id, key)]) }
  for holder in world.ids + [world.next_id] {
    for relation in Relation.all { attempts.push(:put_away(id, Place { holder, relation })) }
  }

  for relation in Relation.all { attempts.push(:climb_in(Place { holder: id, relation })) }
  attempts
}

test "what can be done, and what it changes, agree with a plain model" (seed: u64) {
  set_time_limit(2m)
  check_moves(random_world(seed), seed)
  check_moves(with_keys_stowed(random_world(seed), seed), seed)
}

fn check_moves(take world: World, seed: u64) {
  var model = Model(world), rng = random.new(seed)
  for _ in 0..20 {
    allowed = model.actions()
    for id in world.ids {
      offered = options(world, id)
      for attempt in every_attempt(world, id) {
        expect is_possible(world, attempt) == allowed.has(attempt)
        expect offered.has(attempt) == allowed.has(attempt)
      }
    }

    if allowed.is_empty() { return }
    action = allowed[rng.below(allowed.size)]
    perform(edit world, action)
    model = model.after(action)
    expect Model(world) == model
  }
}
