// The labels on the two features that she's asked about, which lie over the view.
import ../flight/camera { Lens, Pixel }
import ../survey/outcrop { Outcrop }

pub view Labels(outcrop: Outcrop, lens: Lens) {
  center = lens.project(outcrop.wall.center) else return
  (first, second) = outcrop.choices()
  first_spot = lens.project(first.point) else return
  second_spot = lens.project(second.point) else return
  (first_tag, second_tag) = tag_places(first_spot, second_spot, center, lens)

  for (label, spot, tag) in [(first, first_spot, first_tag), (second, second_spot, second_tag)]
      key label.feature {
    <svg class="leader" aria-hidden="true">
      <line x1={spot.x} y1={spot.y} x2={tag.x} y2={tag.y}/>
      <circle cx={spot.x} cy={spot.y} r="4"/>
    </svg>
    <span class="tag placed" style.left="{tag.x}px" style.top="{tag.y}px">
      {label.feature.title}
    </span>
  }
}

// One tag goes above both dots and the contact, and the other below, so that neither covers those
// or its fellow.
fn tag_places(first: Pixel, second: Pixel, center: Pixel, lens: Lens) -> (Pixel, Pixel) {
  above = max(min(min(first.y, second.y), center.y) - 44.0, 14.0)
  below = min(max(max(first.y, second.y), center.y) + 44.0, lens.height - 14.0)
  (first_y, second_y) = if first.y <= second.y { (above, below) } else { (below, above) }
  (
    Pixel { x: tag_x(first, center, lens), y: first_y },
    Pixel { x: tag_x(second, center, lens), y: second_y },
  )
}

// A tag stands off on the side away from the contact.
fn tag_x(spot: Pixel, center: Pixel, lens: Lens) -> F64 {
  max(min(spot.x + (spot.x - center.x).clamp(-60.0, 60.0), lens.width - 64.0), 64.0)
}
