// What it means for a route to have no step to spare.
part of route

import ../playthrough { after }

// Whichever step is left out, playing the rest never brings the target within reach.
pub spec fn has_no_step_to_spare(world: World, steps: [Action], target: Id) -> Bool {
  every spared in 0..steps.size {
    not reaches(world, steps[..spared] + steps[spared + 1..], target)
  }
}

// Whether the target can be touched at any point, as the steps are played until one can't be.
pub spec fn reaches(world: World, steps: [Action], target: Id) -> Bool {
  decreases steps.size

  if can_touch(world, target) { return true }
  step = steps.first() else return false
  is_possible(world, step) and reaches(after(world, step), steps[1..], target)
}
