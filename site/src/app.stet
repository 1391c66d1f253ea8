import site
import widgets/tabs
import widgets/tooltips
import ./rig
import ./screens { Screen }
import ./views/cockpit { Cockpit }
import ./views/controls { press_key, release_key }
import ./views/drill_notes { DrillNotes }
import ./views/field { FieldMap, nudge_rig }
import ./views/lost_work { LostWork }
import ./views/ordering { Ordering }
import ./views/photos { Photos }
import ./views/rack { CoreRack }
import ./views/story { Story }
import ./views/theory { TheorySheet }
import ./views/travel { CanyonPicker }
import ./views/walls { WallNotes }

const config = site.Config { base: "./", wasm: ["site/src/paint/studio"] }

fn hear_key(event: KeyEvent) {
  if screens.current == :walls { press_key(event) }
  if screens.current == :drill { nudge_rig(event) }
}

view Page() {
  <div class="page dark" on.keydown={hear_key(event)} on.keyup={release_key(event)}>
    <header id="top">
      <h1>"Reading the Canyon Walls"</h1>
      <Steps/>
      <CanyonPicker/>
    </header>
    <LostWork/>
    <tabs.Panel id="steps">
      <main id="screen" tabindex="-1">
        if travel.has_arrived {
          <CurrentScreen/>
        } else {
          <p class="waiting" role="status">"Laying down strata…"</p>
        }
      </main>
    </tabs.Panel>
    <tooltips.Tooltips/>
  </div>
}

view CurrentScreen() {
  match screens.current {
    :walls => { <Cockpit/><WallNotes/> }
    :order => { <Photos/><Ordering/> }
    :drill => {
      <div class="desk">
        <section class="stage drill-site" aria-label="Drill site">
          <FieldMap/><CoreRack/>
        </section>
        // The sheet is laid out before the rig is placed, so that the map doesn't move at a click.
        if rig.missing_events == 0 and (rig.place is not none or not rig.is_finished) {
          <TheorySheet/>
        }
      </div>
      <DrillNotes/>
    }
    :story => <Story/>
  }
}

// The arrow keys that move between the tabs mustn't also fly the craft.
view Steps() {
  <nav on.keydown={event.stop_propagation()} on.pointerup={leave_the_tabs()}>
    <tabs.Tabs
      id="steps"
      aria-label="Steps"
      items={Screen.all}
      selected={screens.current}
      disabled={if rig.is_finished { [] } else { [Int(Screen.story)] }}
      on.select={screens.select(value)}
    >
      view label(screen) { {screen.title} }
    </tabs.Tabs>
  </nav>
}

// Someone who clicks a tab expects the arrow keys to go to its screen. The tab takes the focus as
// the click ends, so this waits until after that.
action leave_the_tabs() {
  restart if running

  await sleep(100ms)
  Window.focus("screen")
}
