// The holes that have been drilled, and what was learned from each.
import json { Json }
import ../land/terrain { Terrain }
import ../rock/bore { Bore, rig_least_depth }
import ../rock/core { Core, drill }
import ../rock/events { Event }
import ../rock/features { Feature }
import ../space { Point }
import ../survey/canyon { Canyon }
import ../survey/crown { meters_of_ore_under, trail_of }
import ./forecast { Forecast, forecast_at }
import ./notebook { Notebook }

pub const hole_limit = 3

// A hole within this many meters of an earlier one would only be wasted.
const least_spacing = 10.0

// Why a hole was dry. It's worked out once, as the hole is drilled, so that changing a note
// afterward doesn't reveal whether the change was right.
pub type Advice = follow_your_trail | look_again(wall: Size) | read_more_walls | mend_your_order
Advice is Json

pub data Hole {
  east: F64,
  north: F64,
  meters_of_ore: Int,
  // Only a dry hole has advice.
  advice: Advice?,
  // Hers as it stood when the hole was drilled, which gives the hole's forecast. It's empty in a
  // save from before there were forecasts.
  order: List<Feature> = [],
  // The rig's at that time, or 0 in a save from before it had one. `bore` gives the hole's depth.
  least_depth: Int = 0,
}

Hole is Json

pub fn Hole.place(self) -> Point { Point { x: @east, y: @north } }
pub fn Hole.is_strike(self) -> Bool { @meters_of_ore > 0 }

// A hole from before the rig had a least depth is never deepened.
pub fn Hole.bore(self, terrain: Terrain) -> Bore {
  spec place = Point { x: @east, y: @north }
  claim if @least_depth == 0 { identical(result, Bore.past_the_river(terrain, place)) }
  claim if @least_depth == 150 { identical(result, Bore(terrain, place)) }

  if @least_depth == 0 { Bore.past_the_river(terrain, @place()) } else { Bore(terrain, @place()) }
}

pub fn Hole.core(self, canyon: Canyon) -> Core {
  claim identical(result, drill(canyon.history, @bore(canyon.terrain)))

  drill(canyon.history, @bore(canyon.terrain))
}

// Another tab may drill a hole anew, so a view that paints a core just once is keyed by this.
pub fn Hole.core_key(self) -> Text { "{@east} {@north} {@least_depth}" }

// What an order predicts of this hole, down to the depth that it was drilled to.
pub fn Hole.forecast_by(self, canyon: Canyon, order: [Feature]) -> Forecast? {
  claim identical(result, forecast_at(canyon, order, @bore(canyon.terrain)))

  forecast_at(canyon, order, @bore(canyon.terrain))
}

pub type Drilling { pub readonly holes: List<Hole> = [] }
  claim @holes.size <= 3
  // Nothing is drilled after a strike.
  claim every index in 1..@holes.size { @holes[index - 1].meters_of_ore <= 0 }

pub Drilling is Json

pub fn Drilling.new() -> Drilling { Drilling {} }
pub fn Drilling.has_struck(self) -> Bool { @holes.any(hole => hole.is_strike()) }
pub fn Drilling.is_over(self) -> Bool { @has_struck() or @holes.size == hole_limit }

pub fn Drilling.has_hole_at(self, place: Point) -> Bool {
  @holes.any(hole => hole.place().map_distance_to(place) < least_spacing)
}

// Returns false if the hunt is over, or there's a hole there already.
pub fn Drilling.drill(edit self, canyon: Canyon, notebook: Notebook, place: Point) -> Bool {
  claim result == not ((old self).is_over() or (old self).has_hole_at(place))
  claim if not result { identical(self, old self) }

  // It uses up one hole, which is where she chose and keeps the order that she drilled it by.
  claim if result {
    @holes.last() is some(hole)
      and identical(@holes[..@holes.size - 1], (old @holes)[..])
      and identical((hole.east, hole.north), (place.x, place.y))
      and hole.order == notebook.order
  }

  // Its core is as long as the rig promised, and its forecast is the one that she saw there.
  spec promised = Bore(canyon.terrain, place)
  claim if result and @holes.last() is some(hole) {
    hole.least_depth == 150
      and identical(hole.core(canyon), drill(canyon.history, promised))
      and hole.core(canyon).slices.size == promised.depth >= 150
      and identical(
        hole.forecast_by(canyon, hole.order),
        forecast_at(canyon, notebook.order, promised),
      )
  }

  // A strike depends on the core alone, and not on what she believes. Only a dry hole gets advice.
  claim if result and @holes.last() is some(hole) {
    hole.meters_of_ore == hole.core(canyon).meters_of_ore(canyon.history)
      and hole.is_strike() == (hole.meters_of_ore > 0)
      and hole.is_strike() == @has_struck()
      and hole.is_strike() == (hole.advice is none)
  }

  if @is_over() or @has_hole_at(place) { return false }
  meters_of_ore = meters_of_ore_under(canyon.history, canyon.terrain, place)
  advice: Advice? = if meters_of_ore > 0 { none } else { advise(canyon, notebook) }
  @holes.push(Hole {
    east: place.x,
    north: place.y,
    meters_of_ore,
    advice,
    order: notebook.order,
    least_depth: rig_least_depth,
  })

  true
}

fn advise(canyon: Canyon, notebook: Notebook) -> Advice {
  // She's never told that a right note is wrong, or that her notes were right when one wasn't.
  claim if result is :look_again(wall) {
    any note in notebook.notes {
      note.wall == wall and note.older != canyon.outcrops.get(wall)?.older.feature
    }
  }

  claim if result is :read_more_walls | :mend_your_order {
    every note in notebook.notes { note.older == canyon.outcrops.get(note.wall)?.older.feature }
  }

  // Her trail is called sound just when a hole at its end would strike, and it's right about which
  // faults moved the crown.
  claim (result is :follow_your_trail)
    == (trail_of(notebook.theory(canyon)) is some(trail)
      and meters_of_ore_under(canyon.history, canyon.terrain, trail.end) > 0
      and every fault: Feature {
        moves_crown(notebook.theory(canyon), fault) == moves_crown(canyon.history, fault)
      })

  // Unread walls are blamed only if she's short of notes, and her order only if she isn't.
  claim if result is :read_more_walls { notebook.notes.size < canyon.outcrops.size }
  claim if result is :mend_your_order { notebook.notes.size >= canyon.outcrops.size }

  if trail_of(notebook.theory(canyon)) is some(trail)
      and meters_of_ore_under(canyon.history, canyon.terrain, trail.end) > 0
      and trail.has_same_movers(canyon.true_trail()) {
    return :follow_your_trail
  }

  misread = notebook.notes.first_where(note => not note.is_right(canyon))
  if misread is some(note) { return :look_again(note.wall) }
  if notebook.notes.size < canyon.outcrops.size { :read_more_walls } else { :mend_your_order }
}

spec fn moves_crown(history: [Event], fault: Feature) -> Bool {
  trail = trail_of(history) else return false
  any leg in trail.legs { leg.feature == fault and leg.length() > 0.0 }
}

// Whether these holes could have been drilled in this canyon, which saved ones might not have been.
pub fn Drilling.fits(self, canyon: Canyon) -> Bool {
  for hole in @holes {
    if hole.advice is some(:look_again(wall)) and wall >= canyon.outcrops.size { return false }
    if (hole.advice is none) != hole.is_strike() { return false }
    if canyon.events_in(hole.order).size != hole.order.size { return false }
    if Set.of(hole.order).size != hole.order.size { return false }
    if hole.least_depth != 0 and hole.least_depth != rig_least_depth { return false }
    if hole.meters_of_ore != hole.core(canyon).meters_of_ore(canyon.history) { return false }
  }

  true
}
