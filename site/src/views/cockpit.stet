// The view from the air, and all that's laid over it.
import extra/gestures
import ../expedition
import ../flight/camera { Pixel }
import ../land/terrain { cliff_foot }
import ../pilot
import ../rock/core { material_of }
import ../rock/history { rock_at }
import ../space { compass_point }
import ./controls { FlightPad }
import ./invitation { Invitation }
import ./labels { Labels }
import ./minimap { Minimap }
import ./pins { PinsInSight }
import ./windshield { Windshield }

// The name of the bare rock at a pixel, if that's what is there.
fn rock_name_at(pixel: Pixel) -> Text? {
  history = expedition.canyon.history
  point =
    try expedition.canyon.terrain.sight(pilot.lens.eye, pilot.lens.eye.plus(pilot.lens.ray(pixel)))
  if point.z < cliff_foot { return none }
  material_of(history, rock_at(history, point)).title()
}

// A drag pulls the scenery along with it, and a pinch or the wheel brings it closer.
fn follow(motion: gestures.Motion) {
  pilot.look(-motion.dx / pilot.lens.focal_length, motion.dy / pilot.lens.focal_length)
  pilot.advance(200.0 * motion.scale.ln())
}

pub view Cockpit() {
  var pointers = gestures.Pointers.new()
  var pointed_at: Pixel? = none
  live aim: Pixel? = if controls.is_aiming {
    Pixel { x: pilot.lens.width / 2.0, y: pilot.lens.height / 2.0 }
  } else {
    @pointed_at
  }

  <section class="stage" aria-label="Flight">
    <Windshield
      camera={pilot.camera}
      class="windshield"
      on.pointerdown={@pointers.press(event)}
      on.pointermove={
        if @pointers.move(event) is some(motion) { follow(motion) }
        @pointed_at = if @pointers.count() == 0 { Pixel { x: event.x, y: event.y } } else { none }
      }
      on.pointerup={if @pointers.lift(event) { @pointed_at = Pixel { x: event.x, y: event.y } }}
      on.pointercancel={@pointers.cancel(event)}
      on.pointerleave={if not event.touch { @pointed_at = none }}
      on.wheel.prevent={follow(gestures.wheel(event, always_zooms: true))}
    />
    if pilot.wall_at_hand is some(wall) {
      if not pilot.hides_labels {
        <Labels outcrop={expedition.canyon.outcrops[wall]} lens={pilot.lens}/>
      }
    } else {
      <PinsInSight lens={pilot.lens}/>
    }
    if controls.is_aiming { <span class="sights placed"></span> }
    if @aim is some(pixel) and rock_name_at(pixel) is some(name) {
      <span class="rock-name" style.left="{pixel.x}px" style.top="{pixel.y}px">{name}</span>
    }
    <p class="gauges">
      "{pilot.camera.eye.z.to_fixed(0)} m up, facing {compass_point(pilot.camera.heading)}"
    </p>
    <Minimap/>
    <div class="dashboard" class.asking={pilot.wall_at_hand is not none}>
      <FlightPad/>
      if pilot.wall_at_hand is none and not pilot.is_on_autopilot { <Invitation/> }
    </div>
  </section>
}
