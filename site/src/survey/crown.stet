// Where the pipe's crown has gone, and whether that makes a fair treasure hunt.
import ../land/terrain { Terrain, height_at_setback }
import ../rock/bore { Bore }
import ../rock/core { drill, material_of }
import ../rock/events { Event }
import ../rock/features { Feature }
import ../rock/history { carry, rock_at }
import ../space { Point }

// The crown is followed by its heart, which forms this far above the pipe's neck.
const heart_height = 35.0

// One event's part in the crown's journey.
pub data Leg { key feature: Feature, from: Point, to: Point }

pub fn Leg.length(self) -> F64 { @to.map_distance_to(@from) }

// `legs` has every fault that's younger than the pipe, even one that left the crown where it was.
pub data Trail { start: Point, legs: List<Leg>, end: Point }

// The faults that move the crown, in order.
pub fn Trail.movers(self) -> List<Feature> {
  claim every fault: Feature {
    result.has(fault) == any leg in @legs { leg.feature == fault and leg.length() > 0.0 }
  }

  @legs.filter(leg => leg.length() > 0.0).map(leg => leg.feature)
}

// Whether just the same faults move the crown on both trails, in any order.
pub fn Trail.has_same_movers(self, other: Trail) -> Bool {
  claim result == every fault: Feature { @movers().has(fault) == other.movers().has(fault) }

  Set.of(@movers()) == Set.of(other.movers())
}

// The pipe's neck and the events that came after it, or none if the history has no pipe.
fn eruption(history: [Event]) -> (Point, List<Event>)? {
  for index, event in history {
    if event.shape is :pipe(neck) { return (neck, history[index + 1..]) }
  }

  none
}

pub fn trail_of(history: [Event]) -> Trail? {
  (neck, later) = try eruption(history)
  start = neck.at_height(neck.z + heart_height)
  var trail = Trail { start, legs: [], end: start }
  for event in later {
    to = event.carry(trail.end)
    if event.feature.kind == :fault {
      trail.legs.push(Leg { feature: event.feature, from: trail.end, to })
    }

    trail.end = to
  }

  trail
}

// What the rig would find at a place.
pub fn meters_of_ore_under(history: [Event], terrain: Terrain, place: Point) -> Int {
  drill(history, Bore(terrain, place)).meters_of_ore(history)
}

// Whether a hole at the end of the crown's trail finds diamonds.
pub fn can_be_struck(history: [Event], terrain: Terrain) -> Bool {
  trail = trail_of(history) else return false
  meters_of_ore_under(history, terrain, trail.end) >= 30
}

// The crown has been moved at least twice, no ore lies under an earlier stop, and none is in view.
pub fn is_well_hidden(history: [Event], terrain: Terrain) -> Bool {
  trail = trail_of(history) else return false
  moves = trail.legs.filter(leg => leg.length() > 0.0)
  moves.size >= 2
    and meters_of_ore_under(history, terrain, trail.start) == 0
    and moves.all(leg => leg.from.map_distance_to(trail.end) > 150.0)
    and moves.all(leg => meters_of_ore_under(history, terrain, leg.from) == 0)
    and is_buried(history, terrain)
}

// Follows points 12 m apart from all through the crown. Each that's still ore needs more rock than
// that over it and beside it, so that no ore between two of them can show.
pub fn is_buried(history: [Event], terrain: Terrain) -> Bool {
  (neck, later) = eruption(history) else return false
  for east in -60..61 by 12 {
    for north in -60..61 by 12 {
      for up in 1..240 by 12 {
        place = carry(later, neck.plus(Point { x: F64(east), y: F64(north), z: F64(up) }))
        is_covered = height_at_setback(terrain.setback.at(place.x, place.y) - 35.0) > place.z + 20.0
        if not is_covered and material_of(history, rock_at(history, place)) == :ore { return false }
      }
    }
  }

  true
}
