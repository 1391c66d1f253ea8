// Invents the canyon that has a given number, by trial and error.
//
// It works from the youngest event back to the oldest. Since nothing cuts what's younger than
// itself, a feature that has been placed never moves again, and the one before it can be aimed at a
// point where it shows on a wall.
import random { Rng }
import ../chance { between }
import ../land/rivers { is_on_land }
import ../land/terrain { Terrain, cliff_foot, rim_height }
import ../rock/events { Event }
import ../rock/features { Feature }
import ../rock/history { restore, rock_at }
import ../space { Point, along }
import ../survey/canyon { Canyon }
import ../survey/crown { can_be_struck, is_well_hidden, trail_of }
import ../survey/outcrop { Outcrop, read_wall, read_wall_for_drafting }
import ../survey/sketch { Wall }
import ./plot { choose_plot }
import ./shapes { meeting_heights, propose_shape }

pub const last_canyon = 999
pub type CanyonNumber = Int where 1 <= it <= last_canyon, "Choose a number from 1 to 999."

const tries_for_an_event = 25
const plots_for_a_terrain = 40
const viewing_distance = 255.0
const wall_spacing = 240.0

// A canyon's parts, as plain data that can leave Wasm. They've passed `Canyon.checked`.
pub data Invention { history: List<Event>, terrain: Terrain, outcrops: List<Outcrop> }

pub fn invent(number: CanyonNumber) -> Invention {
  var rng = random.new(number)
  loop {
    terrain = Terrain(edit rng)
    cliffs = scatter_on_cliffs(edit rng, terrain)
    for _ in 0..plots_for_a_terrain {
      var draft = Draft(choose_plot(edit rng, number))
      if not draft.place_all(edit rng, terrain, cliffs) { continue }

      // Walls are numbered from west to east, which gives away nothing about their ages. One that's
      // moved afterward keeps its number, since saved notes go by that.
      draft.outcrops.sort_by(outcrop => outcrop.wall.center.x)
      draft.move_unclear_walls(terrain, cliffs)
      if Canyon.checked(copy draft.history, copy terrain, copy draft.outcrops) is none { continue }
      return Invention { history: draft.history, terrain, outcrops: draft.outcrops }
    }
  }
}

fn scatter_on_cliffs(edit rng: Rng, terrain: Terrain) -> List<Point> {
  var points = List<Point>()
  for east in 300..2700 by 5 {
    drift = between(edit rng, 0.0, 5.0)
    for north in 300..2700 by 5 {
      point = terrain.ground_at(Point { x: F64(east), y: F64(north) + drift })
      if cliff_foot < point.z < rim_height { points.push(point) }
    }
  }

  points
}

type Draft { history: List<Event>, outcrops: List<Outcrop> = [] }

// Until it's placed, an event is a stack of beds that's infinitely high, and so changes nothing.
fn Draft.new(plot: [Feature]) -> Draft {
  Draft {
    history: plot.map(feature => Event {
      feature,
      shape: :beds(if feature == :red_beds { -8.0 } else { F64.infinity() }),
    }),
  }
}

fn Draft.place_all(edit self, edit rng: Rng, terrain: Terrain, cliffs: [Point]) -> Bool {
  for index in reverse 0..@history.size {
    spots = rng.sample(@meeting_spots(index, cliffs), tries_for_an_event)
    if not spots.any(spot => @try_to_place(edit rng, terrain, index, spot)) { return false }
  }

  true
}

// The points on the cliffs where this event could meet the next.
fn Draft.meeting_spots(self, index: Size, cliffs: [Point]) -> List<Point> {
  next = @history.get(index + 1)?.feature
  (low, high) = meeting_heights(@history[index].feature, next)

  // The pipe may show on only one wall, so its two outcrops can be close together.
  spacing = if next == :pipe { 60.0 } else { wall_spacing }
  cliffs.filter(
    point => low < point.z < high
      and (next is none or next == :fold or @is_edge_of(index + 1, point))
      and @outcrops.all(outcrop => outcrop.wall.center.distance_to(point) > spacing)
  )
}

// Whether a point is in this event's rock, and for a stack of beds, at its base.
fn Draft.is_edge_of(self, index: Size, point: Point) -> Bool {
  rock = rock_at(@history[index..], point) else return false
  if @history[index].shape is :beds(base) and rock.origin.z > base + 6.0 { return false }
  rock.event == 0
}

fn Draft.try_to_place(
  edit self,
  edit rng: Rng,
  terrain: Terrain,
  index: Size,
  spot: Point,
) -> Bool {
  wall = wall_at(terrain, spot) else return false
  facing = terrain.uphill(spot)
  feature = @history[index].feature
  next: Event? = @history.get(index + 1)
  origin = restore(@history[min(index + 2, @history.size)..], spot)
  slices_pipe = index > 0 and @history[index - 1].feature == :pipe
  if feature != :red_beds {
    @history[index].shape = propose_shape(edit rng, feature, origin, facing, next, slices_pipe)
  }

  if not @keeps_the_hunt_good(terrain, index) { return false }

  younger = next?.feature else return true
  outcrop = read_wall_for_drafting(@history, terrain, wall, feature, younger) else return false

  // The new feature may have spoiled another wall, or be where one of its labels pointed.
  var outcrops = List<Outcrop>()
  for other in @outcrops {
    (first, second) = (other.older.feature, other.younger.feature)
    again = read_wall_for_drafting(@history, terrain, other.wall, first, second) else return false
    outcrops.push(again)
  }

  @outcrops = outcrops + [outcrop]
  true
}

// The wall around a spot, or none if it would have no viewpoint.
fn wall_at(terrain: Terrain, spot: Point) -> Wall? {
  viewpoint = spot.minus(along(terrain.uphill(spot)).times(viewing_distance))
  is_in_open_air = terrain.ground_at(viewpoint).z < cliff_foot - 10.0
  if not is_in_open_air or not terrain.is_in_sight(viewpoint, spot) { return none }
  Wall { viewpoint, center: spot }
}

// A cliff that runs along the fold shows flat layers, though to the draft they may seem bent. Its
// question goes to the wall that cuts most squarely across the fold, of those that can be read.
fn Draft.move_unclear_walls(edit self, terrain: Terrain, cliffs: [Point]) {
  :fold(wave) = copy @history[@position_of(:fold)].shape else panic("a fold is a wave")
  for index in 0..@outcrops.size {
    drafted = copy @outcrops[index]
    (older, younger) = (drafted.older.feature, drafted.younger.feature)
    if older != :fold and younger != :fold or drafted.is_shown(@history, terrain) { continue }

    layer = if older == :fold { younger } else { older }
    (low, high) = meeting_heights(older, younger)
    others = @outcrops.filter(other => other != drafted).map(other => other.wall.center)
    spots = cliffs.filter(
      point => low < point.z < high
        and (layer == :red_beds or @is_edge_of(@position_of(layer), point))
        and others.all(center => center.distance_to(point) > wall_spacing)
    )

    for spot in spots.sorted_by(point => along(terrain.uphill(point)).dot(wave.across).abs()) {
      wall = wall_at(terrain, spot) else continue
      @outcrops[index] = read_wall(@history, terrain, wall, older, younger) else continue
      break
    }
  }
}

fn Draft.position_of(self, feature: Feature) -> Size {
  @history.find_where(event => event.feature == feature) else panic("it's in the plot")
}

// The pipe has to be hidden but within reach. A fault that's older than it has to pass under its
// crown, so that mistaking that fault's age would send the drill astray.
fn Draft.keeps_the_hunt_good(self, terrain: Terrain, index: Size) -> Bool {
  trail = trail_of(@history) else return true
  match @history[index].feature.kind {
    :pipe => is_on_land(trail.start, margin: 600.0)
      and can_be_struck(@history, terrain)
      and is_well_hidden(@history, terrain)
    :fault => @history[index].carry(trail.start) != trail.start
    else => true
  }
}
