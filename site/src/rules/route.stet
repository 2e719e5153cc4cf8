// The steps that bring one thing within reach. They're the explorer's errands, with every one that
// isn't needed left out.
import ./exploring { Errand, Exploration }
import ./nesting { Id }
import ./playthrough { Playthrough }
import ./senses { can_touch }
import ./walking { walk_to }
import ./world { World }

data Goal { target: Id, room: Id }

// `explored` says which errands to try. Returns none if they never reached the target.
pub fn route(world: World, explored: Exploration, target: Id) -> Playthrough? {
  claim if result is some(found) {
    identical(found.start, world) and can_touch(found.now, target)
  }

  find = try explored.finds.get(target)
  goal = Goal { target, room: find.room }
  errands = explored.errands[..find.errands_run]

  // Where there's a choice of doors or lights, each order keeps a different one.
  earliest = try run(world, needed(world, errands, goal, drops_last_first: true), goal)
  latest = try run(world, needed(world, errands, goal, drops_last_first: false), goal)
  if latest.steps.size < earliest.steps.size { latest } else { earliest }
}

// Leaves out each errand in turn, and only puts it back if the goal is then missed.
fn needed(
  world: World,
  errands: [Errand],
  goal: Goal,
  drops_last_first: Bool = false,
) -> List<Errand> {
  var kept = errands.map(errand => errand)
  for errand in (if drops_last_first { errands.reversed() } else { copy kept }) {
    if not kept.has(errand) { continue }
    others = kept.filter(other => other != errand)
    played = run(world, others, goal) else continue
    kept = others.filter(other => played.steps.has(other.action))
  }

  kept
}

// Runs those of the errands that can be run, and returns none unless they reach the goal.
fn run(world: World, errands: [Errand], goal: Goal) -> Playthrough? {
  claim if result is some(found) {
    identical(found.start, world) and can_touch(found.now, goal.target)
  }

  var played = Playthrough(world)
  for errand in errands {
    if walk_to(edit played, errand.room) { _ = played.attempt(errand.action) }
  }

  _ = walk_to(edit played, goal.room)
  if can_touch(played.now, goal.target) { played } else { none }
}
