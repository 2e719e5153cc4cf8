import icons { Icon }
import ./views/cutaway { Cutaway }
import ./views/narration { Narration }

view Page() {
  <div class="app">
    <header class="top">
      <h1><Icon name={icons.lamp}/>"Within Sight and Reach"</h1>
    </header>
    <main class="stage">
      <Cutaway/>
      <div class="page"><Narration/></div>
    </main>
  </div>
}
