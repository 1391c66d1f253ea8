// Where the drilling rig stands.
import ./expedition
import ./game/forecast { Forecast, events_missing, forecast_at }
import ./paint/chart { Chart }
import ./rock/bore { Bore }
import ./space { Point }
import ./survey/crown { trail_of }
import ./survey/section { Section }

// Where the pipe erupted. Faults may have moved all of it since.
pub live vent = expedition.canyon.true_trail().start

// It's wide enough for the slips of three faults, end to end.
pub live field = Chart { center: @vent, span: 1680.0 }

// Where the crown went, if her order of events is right.
pub live trail = trail_of(expedition.notebook.theory(expedition.canyon))

// The end of that trail, unless it never leaves the vent.
pub live guess: Point? = if @trail is some(found) and found.end.map_distance_to(@vent) > 0.0 {
  found.end
} else {
  none
}

pub var place: Point? = none

// The hole that it would drill there.
pub live bore: Bore? = @place.map(spot => Bore(expedition.canyon.terrain, spot))

pub live missing_events = events_missing(expedition.canyon, expedition.notebook.order)

// What her present order predicts under the rig.
pub live forecast: Forecast? = if @bore is some(planned) {
  forecast_at(expedition.canyon, expedition.notebook.order, planned)
} else {
  none
}

pub live section: Section? = if @forecast is some(expected) {
  Section(expedition.canyon.terrain, @vent, expected.core.top)
} else {
  none
}

pub live can_drill = @place is some(spot)
  and not expedition.drilling.is_over()
  and not expedition.drilling.has_hole_at(spot)

pub fn move_to(wanted: Point) {
  if not drill.running and not expedition.drilling.is_over() {
    @place = @field.point_at(@field.spot_of(wanted))
  }
}

pub fn pack_up() {
  @place = none
  drill.stop()
}

// The hole is recorded at once. The wait only holds back the news while the core is drawn up.
pub action drill() {
  skip if running

  if @place is some(spot) and expedition.drill(spot) { await sleep(2500ms) }
}

// Another tab may erase the holes while one is being drilled.
pub live finished_holes =
  max(expedition.drilling.holes.size - (if drill.running { 1 } else { 0 }), 0)

pub live is_finished = expedition.drilling.is_over() and not drill.running
