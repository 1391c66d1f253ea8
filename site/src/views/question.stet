// The question that's asked in front of a wall, and the labels on its two features.
import ../expedition
import ../flight/camera { Lens, Pixel }
import ../game/tips { reading_tip }
import ../game/unread { next_unread_after, wall_to_offer }
import ../pilot
import ../screens
import ../survey/outcrop { Outcrop }
import ./names { Name }

pub view Question(wall: Size, outcrop: Outcrop) {
  live answer = expedition.notebook.note_on(wall)?.older

  (first, second) = outcrop.choices()

  <section class="question" aria-label="Question" aria-live="polite">
    <h2>"Wall {wall + 1}: which came first?"</h2>
    <p>{reading_tip(first.feature, second.feature)}</p>
    <div class="row">
      for feature in [first.feature, second.feature] {
        <button
          class="choice"
          aria-pressed={@answer == feature}
          on.click={expedition.note(wall, feature)}
        >
          <Name feature={feature}/>
        </button>
      }
    </div>
    <div class="actions">
      <button on.click={pilot.toggle_labels()}>
        if pilot.hides_labels { "Show labels" } else { "Hide labels" }
      </button>
      if @answer is not none { <Onward wall={wall}/> }
    </div>
  </section>
}

// What to do next, for someone who isn't at a wall.
pub view Invitation() {
  wall = wall_to_offer(expedition.canyon, expedition.notebook, pilot.camera.eye) else return

  <button class="primary invitation" on.click={pilot.fly_to(wall)}>
    "Take me to wall {wall + 1}"
  </button>
}

view Onward(wall: Size) {
  if next_unread_after(expedition.canyon, expedition.notebook, wall) is some(next) {
    <button class="primary" on.click={pilot.fly_to(next)}>"Next wall"</button>
  } else {
    <button class="primary" on.click={screens.enter(:order)}>"Put them in order"</button>
  }
}

pub view Labels(outcrop: Outcrop, lens: Lens) {
  center = lens.project(outcrop.wall.center) else return
  (first, second) = outcrop.choices()
  first_spot = lens.project(first.point) else return
  second_spot = lens.project(second.point) else return
  (first_tag, second_tag) = tag_places(first_spot, second_spot, center, lens)

  for (label, spot, tag) in [(first, first_spot, first_tag), (second, second_spot, second_tag)]
      key label.feature {
    <svg class="leader" aria-hidden="true">
      <line x1={spot.x} y1={spot.y} x2={tag.x} y2={tag.y}/>
      <circle cx={spot.x} cy={spot.y} r="4"/>
    </svg>
    <span class="tag placed" style.left="{tag.x}px" style.top="{tag.y}px">
      {label.feature.title}
    </span>
  }
}

// One tag goes above both dots and the contact, and the other below, so that neither covers those
// or its fellow.
fn tag_places(first: Pixel, second: Pixel, center: Pixel, lens: Lens) -> (Pixel, Pixel) {
  above = max(min(min(first.y, second.y), center.y) - 44.0, 14.0)
  below = min(max(max(first.y, second.y), center.y) + 44.0, lens.height - 14.0)
  (first_y, second_y) = if first.y <= second.y { (above, below) } else { (below, above) }
  (
    Pixel { x: tag_x(first, center, lens), y: first_y },
    Pixel { x: tag_x(second, center, lens), y: second_y },
  )
}

// A tag stands off on the side away from the contact.
fn tag_x(spot: Pixel, center: Pixel, lens: Lens) -> F64 {
  max(min(spot.x + (spot.x - center.x).clamp(-60.0, 60.0), lens.width - 64.0), 64.0)
}
