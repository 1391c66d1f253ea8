// When the player is asked about a wall, and what she's told about how to read it.
import ../flight/camera { Camera }
import ../land/terrain { Terrain }
import ../rock/features { Feature }
import ../survey/canyon { Canyon }
import ../survey/outcrop { Outcrop }

// The wall to ask about, which is the nearest one that she has a good view of.
pub fn wall_in_view(canyon: Canyon, camera: Camera) -> Size? {
  claim if result is some(wall) {
    wall < canyon.outcrops.size and canyon.outcrops[wall].is_shown(canyon.history, canyon.terrain)
  }

  var nearest: Size? = none
  var least_distance = 120.0
  for wall, outcrop in canyon.outcrops {
    distance = camera.eye.distance_to(outcrop.wall.eye)
    if distance < least_distance and has_good_view(canyon.terrain, camera, outcrop) {
      (nearest, least_distance) = (wall, distance)
    }
  }

  nearest
}

fn has_good_view(terrain: Terrain, camera: Camera, outcrop: Outcrop) -> Bool {
  off_center = outcrop.wall.center.minus(camera.eye).bearing() - camera.heading
  slope = (outcrop.wall.center.z - camera.eye.z) / outcrop.wall.center.map_distance_to(camera.eye)
  off_center.cos() > 0.92
    and (slope - camera.tilt).abs() < 0.42
    and terrain.is_in_sight(camera.eye, outcrop.older.point)
    and terrain.is_in_sight(camera.eye, outcrop.younger.point)
}

// Advice on telling two features' ages apart. It's the same whichever of them is the older.
pub fn reading_tip(first: Feature, second: Feature) -> Str {
  match (first.kind, second.kind) {
    (:fold, _) | (_, :fold) =>
      "A fold bends every layer that's already there. A layer that came later lies flat."
    (:fault, :fault) =>
      "The younger fault runs right through. The older one is snapped off where they meet."
    (:beds, _) | (_, :beds) =>
      "What breaks through beds is younger than they are. What's cut off under their base is older."
    (:fault, _) | (_, :fault) =>
      "A fault snaps older rock and carries half of it away. Younger rock runs across it unbroken."
    else => "Where two bodies of rock cross, the younger one runs through unbroken."
  }
}

claim every first: Feature {
  every second: Feature { reading_tip(first, second) == reading_tip(second, first) }
}
