// The craft, and the controls that are being held.
import ./expedition
import ./flight/camera { overlook }
import ./flight/craft { Control, Craft }
import ./space { along }

// A hidden tab gets no frames, so the time between two is limited to this many seconds.
const longest_frame = 0.25

var craft = Craft { camera: overlook(expedition.canyon.terrain.rivers) }
pub var held: List<Control> = []

pub live camera = @craft.camera

pub fn hold(control: Control) {
  if not @held.has(control) { @held.push(control) }
}

pub fn release(control: Control) { @held.retain(other => other != control) }
pub fn release_all() { @held = [] }

pub fn look(turn: F64, tilt: F64) { @craft.look(turn, tilt) }

pub fn advance(meters: F64) {
  ahead = @craft.camera.eye.plus(along(@craft.camera.heading).times(meters.clamp(-35.0, 35.0)))
  @craft.move_to(expedition.canyon.terrain, ahead)
}

task fly {
  run while not @held.is_empty() or @craft.is_moving()

  var last_frame = await Window.next_frame()
  loop {
    now = await Window.next_frame()
    @craft.fly(expedition.canyon.terrain, @held, min((now - last_frame) / 1000.0, longest_frame))
    last_frame = now
  }
}

// A key that's let go in another window is never reported.
task release_on_blur {
  loop {
    await Window.wait_for(["blur"])
    release_all()
  }
}
