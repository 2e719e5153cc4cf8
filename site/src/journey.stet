// The route to the selected thing, and how far along it the player has come.
import ./prose/explanations { Wording, word_dead_end, word_steps }
import ./rules/nesting { Id }
import ./rules/playthrough { Playthrough }
import ./rules/route { route }
import ./rules/story { Story }
import ./studio

const pace = 700ms

// `plot` is as it was before the first step.
pub data Journey { target: Id, plot: Story, route: Playthrough }

// A route is kept once it's begun, so that its steps are ticked off and not worked out again.
var begun: Journey? = none

pub live current: Journey? = if @begun is some(begun)
    and is_under_way(begun, studio.plot, studio.selected) {
  begun
} else {
  route(studio.explored.played.start, studio.explored, studio.selected)
    .map(found => Journey { target: studio.selected, plot: studio.plot, route: found })
}

pub live steps_taken = if @current is some(current) {
  studio.plot.moves.size - current.plot.moves.size
} else {
  0
}

pub live next_step = @current?.route.steps.get(@steps_taken)

pub live steps: List<Wording> = if @current is some(current) {
  word_steps(current.route)
} else {
  []
}

// Why the selected thing can never be reached, for when it has no route.
pub live dead_end = word_dead_end(studio.explored, studio.selected)

fn is_under_way(journey: Journey, plot: Story, target: Id) -> Bool {
  taken = plot.moves.size - journey.plot.moves.size
  if journey.target != target or not 0 <= taken <= journey.route.steps.size { return false }
  plot.start == journey.plot.start
    and plot.moves == journey.plot.moves + journey.route.steps[..taken]
}

pub fn take_step(burst: Str? = none) {
  step = copy (@next_step else return)
  @begun = @current
  studio.play(step, burst: burst)
}

// Takes the steps one by one, until the writer does anything else.
pub action follow() {
  skip if running

  studio.begin_undo_step()
  loop {
    take_step(burst: "route")
    if @next_step is none { return }
    left_at = (copy studio.story, studio.selected)
    await sleep(pace)
    if (studio.story, studio.selected) != left_at { return }
  }
}
