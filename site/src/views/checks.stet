// The problems in the world as it stands, or else the good news.
import icons { Icon }
import ./prose { Prose }
import ../prose/explanations { explain_problem }
import ../rules/problems { Problem }
import ../studio

pub view Checks() {
  <section class="checks" aria-label="Checks" aria-live="polite">
    if studio.problems.is_empty() {
      <p class="all-clear"><Icon name={icons.circle_check}/>"The player can reach everything."</p>
    } else {
      <ul>
        for i, problem in studio.problems key i {
          <li>
            <h3><Icon name={icons.triangle_alert}/>{heading(problem)}</h3>
            <p><Prose phrase={explain_problem(studio.world, problem)}/></p>
          </li>
        }
      </ul>
    }
  </section>
}

table heading(problem: Problem) -> Str {
  :key_behind_itself(_, _) => "A key is locked behind itself"
  :no_key(_)               => "A lock has no key"
  :uncarriable_key(_, _)   => "A key can’t be carried"
  :no_way_in(_)            => "A room is cut off"
  :no_light(_)             => "It’s too dark"
}
