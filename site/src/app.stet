import widgets/dialog
import widgets/shortcuts
import widgets/toasts
import widgets/tooltips
import ./dragging
import ./studio
import ./views/checks { Checks }
import ./views/cutaway { Cutaway }
import ./views/inspector { Inspector }
import ./views/moves { Moves }
import ./views/narration { Narration }
import ./views/outline { Outline }
import ./views/panel_picker { PanelPicker }
import ./views/top_bar { TopBar }

type Shortcut = undo | redo | cancel_drag

const commands: List<shortcuts.Command<Shortcut>> = [
  shortcuts.Command { id: :undo, label: "Undo", keys: "mod+z" },
  shortcuts.Command { id: :redo, label: "Redo", keys: "mod+shift+z" },
  shortcuts.Command { id: :cancel_drag, label: "Cancel a drag", keys: "escape" },
]

fn run(shortcut: Shortcut) {
  match shortcut {
    :undo => studio.undo_change()
    :redo => studio.redo_change()
    :cancel_drag => dragging.cancel()
  }
}

view Page() {
  var listener = shortcuts.Listener()

  <div
    class="app"
    data-panel={panel_picker.shown.name}
    on.pointermove={dragging.follow(event)}
    on.pointerup={dragging.cancel()}
    on.pointerleave={dragging.cancel()}
    on.pointercancel={dragging.cancel()}
    on.keydown={if @listener.press(event, commands) is some(shortcut) { run(shortcut) }}
  >
    <TopBar/>
    <div class="sidebar"><Outline/><Checks/></div>
    <main class="stage">
      if studio.is_unreadable {
        <p class="alert warning" role="alert">
          "The story that was saved here couldn’t be read, so this is an example."
        </p>
      }
      <Cutaway/>
      <Moves/>
      <PanelPicker/>
      <div class="page"><Narration/></div>
    </main>
    <Inspector/>
    <toasts.ToastList/>
    <tooltips.Tooltips/>
    <dialog.ConfirmDialog/>
  </div>
}
