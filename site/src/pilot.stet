// The craft, and whatever is flying it: the controls that are being held, or the autopilot.
import ./expedition
import ./flight/camera { overlook }
import ./flight/craft { Control, Craft }
import ./flight/trip { Trip, camera_at }
import ./game/questions { wall_in_view }
import ./space { along }

// A hidden tab gets no frames, so the time between two is limited to this many seconds.
const longest_frame = 0.25

var craft = Craft { camera: overlook(expedition.canyon.terrain.rivers) }
var journey: Trip? = none
pub var held: List<Control> = []

// The width and height of her view on the page, in pixels. Both are 0 until it's laid out.
pub var view_size = (0, 0)

pub live camera = @craft.camera
pub live lens = @camera.lens(F64(max(@view_size.0, 1)), F64(max(@view_size.1, 1)))
pub live is_on_autopilot = @journey is not none

// The walls that the autopilot passes on its way aren't asked about.
pub live wall_at_hand = if @journey is none {
  wall_in_view(expedition.canyon, @camera, @lens.width, @lens.height)
} else {
  none
}

// Its labels stay hidden until another wall is asked about, even if its own question comes and
// goes.
var unlabeled_wall: Size? = none

pub live hides_labels = @unlabeled_wall is some(wall) and @wall_at_hand == wall

pub fn toggle_labels() {
  @unlabeled_wall = if @hides_labels { none } else { @wall_at_hand }
}

task forget_unlabeled_wall {
  run while @wall_at_hand is not none and not @hides_labels

  @unlabeled_wall = none
}

pub fn resize_view(width: Int, height: Int) { @view_size = (width, height) }

pub fn take_off() {
  @craft = Craft { camera: overlook(expedition.canyon.terrain.rivers) }
  @journey = none
  @unlabeled_wall = none
}

pub fn fly_to(index: Size) {
  wall = expedition.canyon.outcrops[index].wall
  if Window.matches_media("(prefers-reduced-motion: reduce)") {
    @craft = Craft { camera: camera_at(wall) }
  } else if @craft.camera != camera_at(wall) {
    @craft = Craft { camera: @craft.camera }
    @journey = Trip(expedition.canyon.terrain, @craft.camera, wall)
  }
}

// Any flying by hand takes over from the autopilot.
pub fn hold(control: Control) {
  @journey = none
  if not @held.has(control) { @held.push(control) }
}

pub fn release(control: Control) { @held.retain(other => other != control) }
pub fn release_all() { @held = [] }

pub fn look(turn: F64, tilt: F64) {
  @journey = none
  @craft.look(turn, tilt)
}

pub fn advance(meters: F64) {
  ahead = @craft.camera.eye.plus(along(@craft.camera.heading).times(meters.clamp(-35.0, 35.0)))
  @craft.move_to(expedition.canyon.terrain, ahead)
}

fn fly_for(seconds: F64) {
  if edit @journey is some(under_way) {
    under_way.steer(edit @craft, expedition.canyon.terrain, seconds)
    if under_way.is_over() { @journey = none }
  } else {
    @craft.fly(expedition.canyon.terrain, @held, seconds)
  }
}

task fly {
  run while @journey is not none or not @held.is_empty() or @craft.is_moving()

  var last_frame = await Window.next_frame()
  loop {
    now = await Window.next_frame()
    fly_for(min((now - last_frame) / 1000.0, longest_frame))
    last_frame = now
  }
}

// A key that's let go in another window is never reported.
task release_on_blur {
  loop {
    await Window.wait_for(["blur"])
    release_all()
  }
}
