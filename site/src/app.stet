import icons { Icon }
import ./views/cutaway { Cutaway }
import ./views/inspector { Inspector }
import ./views/moves { Moves }
import ./views/narration { Narration }

view Page() {
  <div class="app">
    <header class="top">
      <h1><Icon name={icons.lamp}/>"Within Sight and Reach"</h1>
    </header>
    <main class="stage">
      <Cutaway/>
      <Moves/>
      <div class="page"><Narration/></div>
    </main>
    <Inspector/>
  </div>
}
