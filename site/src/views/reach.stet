// Whether the player can see, touch and carry the selected thing, and how they could get to it.
import icons { Icon }
import ./options { Options }
import ./prose { Prose }
import ../journey
import ../prose/explanations { explain_hindrance }
import ../prose/pieces { Phrase, words }
import ../rules/nesting { Id }
import ../rules/obstacles { hindrance }
import ../rules/senses { Sense, can_carry }
import ../rules/world { World, player }
import ../studio

pub view Reach(id: Id) {
  world = studio.world
  thing = world.things.get(id) else return

  if thing.kind != :room {
    <ul class="verdicts" aria-label="What the player can do">
      <Verdict name="sight" verb="see" why_not={why_not_sensed(world, id, :sight)}>
        <Icon name={icons.eye}/>
      </Verdict>
      <Verdict name="touch" verb="touch" why_not={why_not_sensed(world, id, :touch)}>
        <Icon name={icons.hand}/>
      </Verdict>
      <Verdict name="carry" verb="carry" why_not={why_not_carried(world, id)}>
        <Icon name={icons.backpack}/>
      </Verdict>
    </ul>
  }

  <Options id={id}/>
  if journey.current is none { <DeadEnd/> } else if not journey.steps.is_empty() { <Route/> }
}

fn why_not_sensed(world: World, id: Id, sense: Sense) -> Phrase? {
  hindrance(world, id, sense).map(found => explain_hindrance(world, found))
}

fn why_not_carried(world: World, id: Id) -> Phrase? {
  if can_carry(world, id) { return none }
  if not world.at(id).is_portable() { return words("fixed in place") }
  words(if world.contains(id, player) { "it holds the player" } else { "out of reach" })
}

view Verdict(name: Literal, verb: Str, why_not: Phrase?, children: view()) {
  <li data-sense={name} class.yes={why_not is none}>
    <span class="mark">children()</span>
    if why_not is some(reason) {
      <span><b>"Can’t {verb}:"</b> " " <Prose phrase={reason}/></span>
    } else {
      <b>"Can {verb}"</b>
    }
  </li>
}

view Route() {
  live said = journey.steps.map(step => step.with_names(studio.world))
  live is_over = journey.next_step is none

  <section class="route" aria-label="Route">
    <header>
      <h3 class="eyebrow">
        if @is_over {
          "Reached in {count(@said.size)}"
        } else {
          "{count(@said.size - journey.steps_taken)} away"
        }
      </h3>
      if journey.follow.running {
        <button type="button" class="small" on.click={journey.follow.stop()}>
          <Icon name={icons.pause}/>"Pause"
        </button>
      } else if not @is_over {
        <button type="button" class="small" on.click={journey.take_step()}>"One step"</button>
        <button type="button" class="small primary" on.click={journey.follow()}>
          <Icon name={icons.play}/>"Play"
        </button>
      }
    </header>
    <ol>
      for i, step in @said key i {
        <li
          class.taken={i < journey.steps_taken}
          aria-current={if i == journey.steps_taken { "step" } else { none }}
        >
          <span><Prose phrase={step}/></span>
        </li>
      }
    </ol>
  </section>
}

fn count(steps: Int) -> Text { steps.with_noun("step", "steps") }

view DeadEnd() {
  <section class="dead-end" aria-label="Dead end">
    <h3 class="eyebrow">"Can never be reached"</h3>
    for i, said in journey.dead_end key i { <p><Prose phrase={said.with_names(studio.world)}/></p> }
  </section>
}
