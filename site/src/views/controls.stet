// The keys that fly the craft, and buttons that do the same for a finger.
import icons { Icon }
import ../flight/craft { Control }
import ../pilot

// Keys go by their places, so that they stay together on any keyboard.
table control_for(code: Str) -> Control? {
  "ArrowUp" or "KeyW"   => :forward
  "ArrowDown" or "KeyS" => :back
  "ArrowLeft"           => :turn_left
  "ArrowRight"          => :turn_right
  "KeyA"                => :slide_left
  "KeyD"                => :slide_right
  "KeyE"                => :rise
  "KeyQ"                => :sink
  else                  => none
}

// Whether the rock in the middle of the view is named, which is how a keyboard points.
pub var is_aiming = false

pub fn press_key(event: KeyEvent) {
  // A Mac doesn't report keys that are let go while Command is down.
  if event.meta { pilot.release_all() }
  if event.in_text_field or event.ctrl or event.meta or event.alt { return }
  if event.code == "KeyN" and not event.repeat { @is_aiming = not @is_aiming }
  control = control_for(event.code) else return
  event.prevent_default()
  pilot.hold(control)
}

pub fn release_key(event: KeyEvent) {
  if control_for(event.code) is some(control) { pilot.release(control) }
}

pub view FlightPad() {
  <div class="pad" role="group" aria-label="Flight controls">
    <PadButton control={:sink} label="Sink (Q)"><Icon name={icons.chevrons_down}/></PadButton>
    <PadButton control={:forward} label="Forward (↑)"><Icon name={icons.arrow_up}/></PadButton>
    <PadButton control={:rise} label="Rise (E)"><Icon name={icons.chevrons_up}/></PadButton>
    <PadButton control={:turn_left} label="Turn left (←)">
      <Icon name={icons.corner_up_left}/>
    </PadButton>
    <PadButton control={:back} label="Back (↓)"><Icon name={icons.arrow_down}/></PadButton>
    <PadButton control={:turn_right} label="Turn right (→)">
      <Icon name={icons.corner_up_right}/>
    </PadButton>
  </div>
}

// Tab skips these, since a keyboard has keys of its own for them.
view PadButton(control: Control, label: Str, children: view()) {
  <button
    tabindex="-1"
    aria-label={label}
    data-tip={label}
    class.held={pilot.held.has(control)}
    on.pointerdown={if event.button == 0 { pilot.hold(control) }}
    on.pointerup={pilot.release(control)}
    on.pointerleave={pilot.release(control)}
    on.pointercancel={pilot.release(control)}
    on.contextmenu={event.prevent_default()}
  >
    children()
  </button>
}
