import ../flight/trip { camera_at }
import ../game/questions { wall_in_view }
import ../game/samples { canyon_numbered }
import ../rock/core { material_of }
import ./fingerprints { fingerprint, recorded_fingerprint }

test "a canyon is as it always was, its walls can be read only one way, and no ore shows" {
  set_time_limit(120s)

  // In the last three, a fault runs through the spot that a fold's label would otherwise mark.
  expect_sound(each(1, 2, 5, 12, 48, 104, 464, 826))
}

// slow/every-canyon.sh calls this for every number.
fn expect_sound(number: CanyonNumber) {
  canyon = canyon_numbered(number)
  (history, terrain) = (canyon.history, canyon.terrain)
  expect fingerprint(canyon) == recorded_fingerprint(number)
  expect canyon.outcrops.size == history.size - 1
  for wall, outcrop in canyon.outcrops {
    expect wall_in_view(canyon, camera_at(outcrop.wall)) == wall
    expect read_wall(history, terrain, outcrop.wall, outcrop.younger.feature, outcrop.older.feature)
      is none
    for label in [outcrop.older, outcrop.younger] {
      rock = rock_at(history, label.point) else panic("a label points at the basement")
      expect history[rock.event].feature
        == (if label.feature == :fold { :red_beds } else { label.feature })
      expect terrain.is_in_sight(outcrop.wall.eye, label.point)
    }
  }

  trail = trail_of(history) else panic("every canyon has a pipe")
  for east in -600..600 by 2 {
    for north in -600..600 by 2 {
      ground = terrain.ground_at(trail.end.plus(Point { x: F64(east), y: F64(north) }))
      expect material_of(history, rock_at(history, ground)) != :ore
    }
  }
}

test "a fault slips along its own seam, so that undoing it leaves no gap" {
  for event in invent(2).history {
    if event.shape is :fault(seam, slip) { expect slip.dot(seam.normal).abs() < 1e-9 }
  }
}

// Saved games hold only a canyon's number, so a change here would put their notes on other walls.
test "a number always gives the same canyon" {
  expect invent(1).history.map(event => event.feature)
    == [:red_beds, :fold, :sill, :pipe, :turquoise_fault, :raven_fault, :pale_beds]
}
