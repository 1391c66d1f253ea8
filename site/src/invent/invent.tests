import ../flight/trip { camera_at }
import ../game/photograph { dots_on_photo }
import ../game/questions { wall_in_view }
import ../game/samples { canyon_numbered }
import ../rock/core { material_of }
import ../survey/crown { meters_of_ore_under }
import ./eyewitness { expect_to_be_plain }
import ./fingerprints { fingerprint, recorded_fingerprint }

test "an invented canyon is a fair puzzle, and is as it always was" {
  set_time_limit(120s)

  // In 48, the inventor has to turn down a red herring that would mislead nobody. In 104, 464 and
  // 826, a fault runs through the spot that a fold's label would otherwise mark. In 246 and 303,
  // that spot is on the soil of a mesa and on a river bank. In 78, distant beds pass behind a dike.
  // In 5 and 252, the wall that's first drafted for the fold runs along it, and so looks flat.
  // In 210, it bends only where it's seen edge-on.
  expect_sound(each(1, 2, 5, 12, 48, 78, 104, 210, 246, 252, 303, 464, 826))
}

// slow/every-canyon.sh calls this for every number.
fn expect_sound(number: CanyonNumber) {
  canyon = canyon_numbered(number)
  expect_readable_walls(canyon)
  expect_no_ore_in_view(canyon)
  expect_every_fault_to_matter(canyon, red_herrings: if number == 1 { 0 } else { 1 })
  expect_the_story_to_name_every_fault(canyon)
  expect fingerprint(canyon) == recorded_fingerprint(number)
}

fn expect_readable_walls(canyon: Canyon) {
  (history, terrain) = (canyon.history, canyon.terrain)
  expect canyon.outcrops.size == history.size - 1
  for wall, outcrop in canyon.outcrops {
    // The autopilot leads to a question on any screen. The last shape here takes in the least.
    for (width, height) in [(912.0, 749.0), (390.0, 526.0), (3000.0, 300.0), (820.0, 800.0)] {
      expect wall_in_view(canyon, camera_at(outcrop.wall), width, height) == wall
    }

    // Both dots are on its photograph, clear of the wall's number and of the two names.
    for dot in dots_on_photo(outcrop) {
      expect 20.0 < dot.pixel.x < 520.0 and 60.0 < dot.pixel.y < 295.0
    }

    expect_to_be_plain(canyon, outcrop)
    expect read_wall(history, terrain, outcrop.wall, outcrop.younger.feature, outcrop.older.feature)
      is none
    for label in [outcrop.older, outcrop.younger] {
      rock = rock_at(history, label.point) else panic("a label points at the basement")
      expect history[rock.event].feature
        == (if label.feature == :fold { :red_beds } else { label.feature })
      expect terrain.is_in_sight(outcrop.wall.viewpoint, label.point)
      expect 30.0 <= label.point.z <= 335.0 and label.point.distance_to(outcrop.wall.center) < 200.0
    }
  }
}

fn expect_no_ore_in_view(canyon: Canyon) {
  (history, terrain) = (canyon.history, canyon.terrain)
  trail = trail_of(history) else panic("every canyon has a pipe")
  for east in -600..600 by 2 {
    for north in -600..600 by 2 {
      ground = terrain.ground_at(trail.end.plus(Point { x: F64(east), y: F64(north) }))
      expect material_of(history, rock_at(history, ground)) != :ore
    }
  }
}

// She drills a dry hole if she puts any one fault just on the wrong side of the pipe.
fn expect_every_fault_to_matter(canyon: Canyon, red_herrings: Int) {
  history = canyon.history
  pipe = history.find_where(event => event.feature == :pipe) else panic("every canyon has a pipe")
  expect history[..pipe].count(event => event.feature.kind == :fault) == red_herrings
  for index, event in history {
    if event.feature.kind != :fault { continue }
    var theory = copy history
    misplaced = theory.remove(index)
    theory.insert(pipe, misplaced)
    guess = trail_of(theory)?.end else panic("the pipe is still there")
    expect meters_of_ore_under(history, canyon.terrain, guess) == 0
  }
}

fn expect_the_story_to_name_every_fault(canyon: Canyon) {
  order = canyon.history.map(event => event.feature)
  pipe = order.find(:pipe) else panic("every canyon has a pipe")
  expect canyon.red_herrings() == order[..pipe].filter(feature => feature.kind == :fault)
  expect canyon.true_trail().movers() == order[pipe..].filter(feature => feature.kind == :fault)
}

test "a fault slips along its own seam, so that undoing it leaves no gap" {
  for event in invent(2).history {
    if event.shape is :fault(seam, slip) { expect slip.dot(seam.normal).abs() < 1e-9 }
  }
}

// Saved games hold only a canyon's number, so a change here would put their notes on other walls.
test "a number always gives the same canyon" {
  expect invent(1).history.map(event => event.feature)
    == [:red_beds, :fold, :sill, :pipe, :turquoise_fault, :raven_fault, :pale_beds]
}

test "a fold's wall that has to be moved is always moved to the same cliff" {
  (number, wall, place) = each((5, 5, (325.0, 2171.0)), (252, 8, (2620.0, 920.0)))
  center = invent(number).outcrops[wall - 1].wall.center
  expect (center.x.round(), center.y.round()) == place
}
