// A river and its side streams, which carve the canyons and make the flight paths through them.
import math { pi, tau }
import random { Rng }
import ../chance { between, either_sign }
import ../space { Point, along }

// The land is a square with sides of this length.
pub const land_size = 3000.0

const bend_spacing = 75.0

// A point on a stream. The first is the river's mouth, and each of the others drains into an
// earlier one.
pub data Bend { place: Point, downstream: Size }

pub data Rivers { bends: List<Bend> }

pub fn Rivers.new(edit rng: Rng) -> Rivers {
  mouth = Point { x: 0.0, y: land_size * between(edit rng, 0.44, 0.56) }
  var rivers = Rivers { bends: [Bend { place: mouth, downstream: 0 }] }
  rivers.add_stream(edit rng, 0, pi / 2.0, 70)

  main_count = rivers.bends.size
  var side = either_sign(edit rng)
  for percent in [22, 40, 62, 80] {
    bearing = pi / 2.0 + side * between(edit rng, 1.3, 1.7)
    length = rng.between(11, 17)
    rivers.add_stream(edit rng, main_count * percent / 100, bearing, length)
    side = -side
  }

  rivers
}

// Winds upstream from a bend, for `length` more bends or to the edge of the land.
fn Rivers.add_stream(edit self, edit rng: Rng, from: Size, bearing: F64, length: Int) {
  phase = between(edit rng, 0.0, tau)
  pace = between(edit rng, 0.3, 0.42)
  var last = from
  for step in 0..length {
    swing = 0.8 * (phase + F64(step) * pace).sin() * min(1.0, F64(step) / 4.0)
    place = @bends[last].place.plus(along(bearing + swing).times(bend_spacing))
    if not is_on_land(place) { return }
    @bends.push(Bend { place, downstream: last })
    last = @bends.size - 1
  }
}

// Whether a point is on the land, and at least `margin` from its edges.
pub fn is_on_land(point: Point, margin: F64 = 0.0) -> Bool {
  margin <= point.x <= land_size - margin and margin <= point.y <= land_size - margin
}

// How far it is to the nearest stream, on a map.
pub fn Rivers.distance_from(self, x: F64, y: F64) -> F64 {
  var least = F64.infinity()
  for bend in @bends[1..] {
    end = @bends[bend.downstream].place
    (run_x, run_y) = (end.x - bend.place.x, end.y - bend.place.y)
    (off_x, off_y) = (x - bend.place.x, y - bend.place.y)
    share = ((off_x * run_x + off_y * run_y) / (bend_spacing * bend_spacing)).clamp(0.0, 1.0)
    (gap_x, gap_y) = (off_x - run_x * share, off_y - run_y * share)
    square = gap_x * gap_x + gap_y * gap_y
    if square < least { least = square }
  }

  least.sqrt()
}

fn Rivers.nearest_bend(self, point: Point) -> Size {
  var nearest: Size = 0
  for index, bend in @bends {
    if bend.place.map_distance_to(point) < @bends[nearest].place.map_distance_to(point) {
      nearest = index
    }
  }

  nearest
}

// The way by water, from the bend nearest one point to the bend nearest another.
pub fn Rivers.route(self, from: Point, to: Point) -> List<Point> {
  var start = @nearest_bend(from), end = @nearest_bend(to)
  var outward = List<Point>(), inward = List<Point>()
  while start != end {
    if start > end {
      outward.push(@bends[start].place)
      start = @bends[start].downstream
    } else {
      inward.push(@bends[end].place)
      end = @bends[end].downstream
    }
  }

  outward + [@bends[start].place] + inward.reversed()
}

test "a route goes from bend to bend, with no jumps" (seed: u8, from: u8, to: u8) {
  var rng = random.new(seed)
  rivers = Rivers(edit rng)
  start = rivers.bends[Int(from) % rivers.bends.size].place
  end = rivers.bends[Int(to) % rivers.bends.size].place
  route = rivers.route(start, end)
  expect route.first() == start and route.last() == end
  for index in 1..route.size {
    expect route[index].distance_to(route[index - 1]).is_near(75.0, 1e-6)
    middle = route[index].toward(route[index - 1], 0.5)
    expect rivers.distance_from(middle.x, middle.y) < 1e-6
  }
}
