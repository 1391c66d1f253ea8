import site
import ./views/cockpit { Cockpit }
import ./views/controls { press_key, release_key }
import ./views/walls { WallNotes }

const config = site.Config { base: "./", wasm: ["site/src/paint/studio"] }

view Page() {
  <div class="page dark" on.keydown={press_key(event)} on.keyup={release_key(event)}>
    <header><h1>"Reading the Canyon Walls"</h1></header>
    <main><Cockpit/><WallNotes/></main>
  </div>
}
