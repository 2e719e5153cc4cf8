// The steps that bring one thing within reach. The explorer did all that might help on the way
// there, and three stages cut that down.
//
// 1. Choose which of its errands to run. Where there's a choice of doors or lights, the first that
//    was found may not be the handiest, so this is done twice: for the early ones, and the late.
// 2. Play each choice, walking to each errand, but skip any taking or switching that it can do
//    without. The shorter of the two goes on.
// 3. Leave out single steps until none can be spared. That there's none to spare rests on this
//    stage alone, but it's slow, and can't drop several steps that only go together.
import ./actions { Action, is_possible }
import ./exploring { Errand, Exploration }
import ./nesting { Id }
import ./playthrough { Playthrough }
import ./senses { can_touch }
import ./walking { walk_to }
import ./world { World }

part proofs/route

// The thing to reach, and the room where the explorer first did.
data Goal { target: Id, room: Id }

// Which keys an errand may turn. In play, any that's carried will do. Stage 1 only turns those in
// hand, so that it never chooses to take a bag in place of its key.
type Keys = in_hand | carried

// `explored` says which errands to try. Returns none if they never reached the target.
pub fn route(world: World, explored: Exploration, target: Id) -> Playthrough? {
  claim if result is some(found) {
    identical(found.start, world) and can_touch(found.now, target)
  }

  claim if result is some(found) { has_no_step_to_spare(world, found.steps, target) }

  find = try explored.finds.get(target)
  goal = Goal { target, room: find.room }
  errands = explored.errands[..find.errands_run]

  early = try play_sparingly(world, choose_early_errands(world, errands, goal), goal)
  late = try play_sparingly(world, choose_late_errands(world, errands, goal), goal)
  var best = if late.steps.size < early.steps.size { late } else { early }
  while without_a_step(world, best.steps, target) is some(shorter) { best = shorter }
  best
}

// Stage 1, going backward. An errand is dropped if the goal is reached without it, so of two that
// would each do, the earlier is left.
fn choose_early_errands(world: World, errands: [Errand], goal: Goal) -> List<Errand> {
  var played = Playthrough(world), before = List<Playthrough>()
  for errand in errands {
    before.push(copy played)
    _ = run(edit played, errand, :in_hand)
  }

  var chosen = List<Errand>()
  for errand in reverse errands {
    so_far = before.pop() else panic("each errand has one")
    if finish(so_far, chosen, goal, :in_hand) is none { chosen.insert(0, errand) }
  }

  chosen
}

// Stage 1, going forward, so the later of two is left. All switching is left for stage 2 to judge,
// or an unlit lamp would be passed over for any lit one that's found after it.
fn choose_late_errands(world: World, errands: [Errand], goal: Goal) -> List<Errand> {
  var played = Playthrough(world), chosen = List<Errand>()
  for i, errand in errands {
    is_switching = errand.action is :switch_on(_)
    if is_switching or finish(copy played, errands[i + 1..], goal, :in_hand) is none {
      _ = run(edit played, errand, :in_hand)
      chosen.push(errand)
    }
  }

  chosen
}

// Stage 2. This skips a lamp that needn't be switched on, and a key that's carried anyway.
fn play_sparingly(world: World, errands: [Errand], goal: Goal) -> Playthrough? {
  var played = Playthrough(world)
  for i, errand in errands {
    is_spare = errand.action is :switch_on(_) | :pick_up(_)
      and finish(copy played, errands[i + 1..], goal, :carried) is not none
    if not is_spare { _ = run(edit played, errand, :carried) }
  }

  finish(played, [], goal, :carried)
}

// Stage 3. Leaves out the first step that can be spared, such as one that only served an errand
// which stage 2 skipped. Returns none if there's no such step.
fn without_a_step(world: World, steps: [Action], target: Id) -> Playthrough? {
  claim match result {
    some(found) => identical(found.start, world) and can_touch(found.now, target)
    none => has_no_step_to_spare(world, steps, target)
  }

  var played = Playthrough(world)
  for i, step in steps {
    invariant every spared in 0..i {
      not reaches(world, steps[..spared] + steps[spared + 1..], target)
    }

    invariant every spared in i..steps.size {
      if reaches(world, steps[..spared] + steps[spared + 1..], target) {
        reaches(played.now, steps[i..spared] + steps[spared + 1..], target)
      }
    }

    if play_until_reached(played, steps[i + 1..], target) is some(shorter) { return shorter }
    _ = played.attempt(step)
  }

  none
}

fn play_until_reached(so_far: Playthrough, steps: [Action], target: Id) -> Playthrough? {
  claim (result is not none) == reaches(so_far.now, steps, target)
  claim if result is some(found) {
    identical(found.start, so_far.start) and can_touch(found.now, target)
  }

  if can_touch(so_far.now, target) { return so_far }

  // Most tries end here, which saves copying the world for each step of a long route.
  if not is_possible(so_far.now, try steps.first()) { return none }

  var played = copy so_far
  for i, step in steps {
    invariant reaches(played.now, steps[i..], target) == reaches(so_far.now, steps, target)
    invariant not can_touch(played.now, target)

    if not played.attempt(step) { return none }
    if can_touch(played.now, target) { return played }
  }

  none
}

// Runs those of the errands that can be run, and returns none unless they reach the goal.
fn finish(take played: Playthrough, errands: [Errand], goal: Goal, keys: Keys) -> Playthrough? {
  claim if result is some(found) {
    identical(found.start, (old played).start) and can_touch(found.now, goal.target)
  }

  var cut_off: Id? = none
  for errand in errands {
    // Nothing has been opened since the last errand found no way there.
    if errand.room == cut_off { continue }
    cut_off = if run(edit played, errand, keys) { none } else { errand.room }
  }

  _ = walk_to(edit played, goal.room)
  if can_touch(played.now, goal.target) { played } else { none }
}

// Returns false if there's no way to the errand's room.
fn run(edit played: Playthrough, errand: Errand, keys: Keys) -> Bool {
  claim identical(played.start, old played.start)

  if not walk_to(edit played, errand.room) { return false }
  lacks_key =
    keys == :in_hand and errand.action is :unlock(_, key) and not played.now.is_in_hand(key)
  if not lacks_key { _ = played.attempt(errand.action) }
  true
}
