import site
import ./expedition
import ./flight/camera { overlook }
import ./views/windshield { Windshield }

const config = site.Config { base: "./", wasm: ["site/src/paint/studio"] }

view Page() {
  <div class="page dark">
    <header><h1>"Reading the Canyon Walls"</h1></header>
    <main class="stage"><Windshield camera={overlook(expedition.canyon.terrain.rivers)}/></main>
  </div>
}
