// A narrow screen has room for one panel under the cutaway, and this chooses which.
import ../studio

pub table Panel | label: Str {
  story         | "Story"
  selected      | "Selected"
  outline       | "Outline"
}

pub var shown = Panel.story

task show_what_is_picked {
  restart on studio.picks

  if studio.picks > 0 { @shown = :selected }
}

pub view PanelPicker() {
  <div class="segmented picker" role="group" aria-label="Panel">
    for panel in Panel.all {
      <button type="button" aria-pressed={@shown == panel} on.click={@shown = panel}>
        {panel.label}
        if panel == :outline and not studio.problems.is_empty() {
          <span class="badge danger">{studio.problems.size.with_noun("problem", "problems")}</span>
        }
      </button>
    }
  </div>
}
