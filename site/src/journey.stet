// The route to the selected thing, and how far along it the player has come.
import ./rules/nesting { Id }
import ./rules/playthrough { Playthrough }
import ./rules/route { route }
import ./rules/story { Story }
import ./studio

const pace = 700ms

// `story` is as it was before the first step.
pub data Journey { target: Id, story: Story, route: Playthrough }

// A route is kept once it's begun, so that its steps are ticked off and not worked out again.
var begun: Journey? = none

pub live current: Journey? = if @begun is some(begun)
    and is_under_way(begun, studio.story, studio.selected) {
  begun
} else {
  route(studio.world, studio.explored, studio.selected)
    .map(found => Journey { target: studio.selected, story: studio.story, route: found })
}

pub live steps_taken = if @current is some(current) {
  studio.story.moves.size - current.story.moves.size
} else {
  0
}

pub live next_step = @current?.route.steps.get(@steps_taken)

fn is_under_way(journey: Journey, story: Story, target: Id) -> Bool {
  taken = story.moves.size - journey.story.moves.size
  if journey.target != target or not 0 <= taken <= journey.route.steps.size { return false }
  story.start == journey.story.start
    and story.moves == journey.story.moves + journey.route.steps[..taken]
}

pub fn take_step(burst: Str? = none) {
  step = copy (@next_step else return)
  @begun = @current
  studio.play(step, burst: burst)
}

// Takes the steps one by one, until the writer does anything else.
pub action follow() {
  skip if running

  studio.begin_undo_step()
  loop {
    take_step(burst: "route")
    if @next_step is none { return }
    left_at = (copy studio.story, studio.selected)
    await sleep(pace)
    if (studio.story, studio.selected) != left_at { return }
  }
}
