import icons { Icon }
import widgets/toasts
import ./views/checks { Checks }
import ./views/cutaway { Cutaway }
import ./views/inspector { Inspector }
import ./views/moves { Moves }
import ./views/narration { Narration }
import ./views/outline { Outline }

view Page() {
  <div class="app">
    <header class="top">
      <h1><Icon name={icons.lamp}/>"Within Sight and Reach"</h1>
    </header>
    <div class="sidebar"><Outline/><Checks/></div>
    <main class="stage">
      <Cutaway/>
      <Moves/>
      <div class="page"><Narration/></div>
    </main>
    <Inspector/>
    <toasts.ToastList/>
  </div>
}
