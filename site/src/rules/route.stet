// The steps that bring one thing within reach. They're the explorer's errands, with every one that
// isn't needed left out.
import ./actions { Action, is_possible }
import ./exploring { Errand, Exploration }
import ./nesting { Id }
import ./playthrough { Playthrough, after }
import ./senses { can_touch }
import ./walking { walk_to }
import ./world { World }

// Errands are chosen as if each key had to be in hand, so that no bag is taken in place of its key.
data Goal { target: Id, room: Id, wants_keys_in_hand: Bool }

// `explored` says which errands to try. Returns none if they never reached the target.
pub fn route(world: World, explored: Exploration, target: Id) -> Playthrough? {
  claim if result is some(found) {
    identical(found.start, world) and can_touch(found.now, target)
  }

  claim if result is some(found) { has_no_step_to_spare(world, found.steps, target) }

  find = try explored.finds.get(target)
  goal = Goal { target, room: find.room, wants_keys_in_hand: true }
  errands = explored.errands[..find.errands_run]

  // Where there's a choice of doors or lights, the first that was found may not be the handiest.
  // Switching is taken as free while the choice is made, so that an unlit lamp isn't avoided.
  earliest = try trim(world, earliest_needed(world, errands, goal), goal)
  latest = try trim(world, latest_needed(world, errands, goal, it => it is not :switch_on(_)), goal)
  var best = if latest.steps.size < earliest.steps.size { latest } else { earliest }

  // A step may only have served an errand that has been trimmed since.
  while without_a_step(world, best.steps, target) is some(shorter) { best = shorter }
  best
}

// Whichever step is left out, playing the rest never brings the target within reach.
pub spec fn has_no_step_to_spare(world: World, steps: [Action], target: Id) -> Bool {
  every spared in 0..steps.size {
    not reaches(world, steps[..spared] + steps[spared + 1..], target)
  }
}

// Whether the target can be touched at any point, as the steps are played until one can't be.
pub spec fn reaches(world: World, steps: [Action], target: Id) -> Bool {
  decreases steps.size

  if can_touch(world, target) { return true }
  step = steps.first() else return false
  is_possible(world, step) and reaches(after(world, step), steps[1..], target)
}

// Leaves out the first step that can be spared, if there is one.
fn without_a_step(world: World, steps: [Action], target: Id) -> Playthrough? {
  claim match result {
    some(found) => identical(found.start, world) and can_touch(found.now, target)
    none => has_no_step_to_spare(world, steps, target)
  }

  var played = Playthrough(world)
  for i, step in steps {
    invariant every spared in 0..i {
      not reaches(world, steps[..spared] + steps[spared + 1..], target)
    }

    invariant every spared in i..steps.size {
      if reaches(world, steps[..spared] + steps[spared + 1..], target) {
        reaches(played.now, steps[i..spared] + steps[spared + 1..], target)
      }
    }

    if play_until_reached(played, steps[i + 1..], target) is some(shorter) { return shorter }
    _ = played.attempt(step)
  }

  none
}

fn play_until_reached(so_far: Playthrough, steps: [Action], target: Id) -> Playthrough? {
  claim (result is not none) == reaches(so_far.now, steps, target)
  claim if result is some(found) {
    identical(found.start, so_far.start) and can_touch(found.now, target)
  }

  if can_touch(so_far.now, target) { return so_far }

  // Most tries end here, which saves copying the world for each step of a long route.
  if not is_possible(so_far.now, try steps.first()) { return none }

  var played = copy so_far
  for i, step in steps {
    invariant reaches(played.now, steps[i..], target) == reaches(so_far.now, steps, target)
    invariant not can_touch(played.now, target)

    if not played.attempt(step) { return none }
    if can_touch(played.now, target) { return played }
  }

  none
}

// Runs the errands, without any switching that isn't needed, and without taking a key that's
// carried anyway.
fn trim(world: World, errands: [Errand], goal: Goal) -> Playthrough? {
  eased = Goal { ..goal, wants_keys_in_hand: false }
  needed = latest_needed(world, errands, eased, it => it is :switch_on(_) | :pick_up(_))
  finish(Playthrough(world), needed, eased)
}

// Goes backward through the errands, and keeps each one without which the goal would be missed.
fn earliest_needed(world: World, errands: [Errand], goal: Goal) -> List<Errand> {
  var played = Playthrough(world), before = List<Playthrough>()
  for errand in errands {
    before.push(copy played)
    _ = run(edit played, errand, goal)
  }

  var kept = List<Errand>()
  for errand in reverse errands {
    so_far = before.pop() else panic("each errand has one")
    if finish(so_far, kept, goal) is none { kept.insert(0, errand) }
  }

  kept
}

// The same, going forward. It also keeps each one that isn't optional.
fn latest_needed(
  world: World,
  errands: [Errand],
  goal: Goal,
  is_optional: fn(Action) -> Bool,
) -> List<Errand> {
  var played = Playthrough(world), kept = List<Errand>()
  for i, errand in errands {
    if is_optional(errand.action) and finish(copy played, errands[i + 1..], goal) is not none {
      continue
    }

    _ = run(edit played, errand, goal)
    kept.push(errand)
  }

  kept
}

// Runs those of the errands that can be run, and returns none unless they reach the goal.
fn finish(take played: Playthrough, errands: [Errand], goal: Goal) -> Playthrough? {
  claim if result is some(found) {
    identical(found.start, (old played).start) and can_touch(found.now, goal.target)
  }

  var cut_off: Id? = none
  for errand in errands {
    // Nothing has been opened since the last errand found no way there.
    if errand.room == cut_off { continue }
    cut_off = if run(edit played, errand, goal) { none } else { errand.room }
  }

  _ = walk_to(edit played, goal.room)
  if can_touch(played.now, goal.target) { played } else { none }
}

// Returns false if there's no way to the errand's room.
fn run(edit played: Playthrough, errand: Errand, goal: Goal) -> Bool {
  claim identical(played.start, old played.start)

  if not walk_to(edit played, errand.room) { return false }
  lacks_key = errand.action is :unlock(_, key) and not played.now.is_in_hand(key)
  if not (lacks_key and goal.wants_keys_in_hand) { _ = played.attempt(errand.action) }
  true
}
