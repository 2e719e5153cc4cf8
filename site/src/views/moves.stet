// The moves that have been played, and the ways to take them back.
import icons { Icon }
import ../prose/explanations { commands }
import ../prose/pieces { plain }
import ../studio

pub view Moves() {
  live count = studio.played.steps.size

  <div class="moves" role="group" aria-label="Moves played" tabindex="-1">
    <p role="status">
      if commands(studio.played).last() is some(last) {
        <b>"Move {@count}"</b> " › {plain(last)}"
      } else {
        "Pick anything to see how to reach it."
        <span class="drag-hint">" Drag it, or the player, to move it."</span>
      }
    </p>
    if @count > 0 {
      <button type="button" class="small ghost" on.click={studio.take_back(1)}>
        <Icon name={icons.step_back}/><span class="word">"Back"</span>
      </button>
      <button type="button" class="small ghost" on.click={studio.take_back(@count)}>
        <Icon name={icons.rotate_ccw}/><span class="word">"Restart"</span>
      </button>
      <button type="button" class="small ghost" on.click={studio.start_here()}>
        <Icon name={icons.flag}/><span class="word">"Make this the start"</span>
      </button>
    }
  </div>
}
