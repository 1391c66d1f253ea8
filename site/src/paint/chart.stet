// Maps, with north at the top.
import ../space { Point }
import ./color { Picture }
import ./scene { Scene }

// A square of land that's `span` meters across.
pub data Chart { center: Point, span: F64 }

// A place on a chart, in percent from its top left corner.
pub data Spot { left: F64, top: F64 }

pub fn Chart.spot_of(self, point: Point) -> Spot {
  offset = point.minus(@center).times(100.0 / @span)
  Spot { left: 50.0 + offset.x, top: 50.0 - offset.y }
}

// A spot that's off the chart counts as being on its edge.
pub fn Chart.point_at(self, spot: Spot) -> Point {
  offset = Point { x: spot.left.clamp(0.0, 100.0) - 50.0, y: 50.0 - spot.top.clamp(0.0, 100.0) }
  @center.plus(offset.times(@span / 100.0))
}

pub fn paint_chart(scene: Scene, chart: Chart, pixels: Int) -> Picture {
  var picture = Picture(pixels, pixels)
  percent = 100.0 / F64(pixels)
  for row in 0..pixels {
    for column in 0..pixels {
      point = chart.point_at(Spot {
        left: (F64(column) + 0.5) * percent,
        top: (F64(row) + 0.5) * percent,
      })

      picture.put(column, row, scene.color_of(scene.ground_at(point.x, point.y)))
    }
  }

  picture
}

// Nudges places until they're about `gap` apart, so that their pins don't cover each other.
pub fn spread_out(take places: List<Point>, gap: F64) -> List<Point> {
  for _ in 0..30 {
    for second in 1..places.size {
      for first in 0..second {
        // The extra meter parts two places that are exactly the same.
        offset = places[second].minus(places[first]).plus(Point { x: 1.0, y: 0.0 }).at_height(0.0)
        push = offset.times(max(gap - offset.length(), 0.0) / (2.0 * offset.length() + 1.0))
        places[first] = places[first].minus(push)
        places[second] = places[second].plus(push)
      }
    }
  }

  places
}

test "north is up and east is to the right" {
  chart = Chart { center: Point { x: 500.0, y: 700.0 }, span: 400.0 }
  expect chart.spot_of(Point { x: 600.0, y: 900.0 }) == Spot { left: 75.0, top: 0.0 }
  expect chart.point_at(Spot { left: 75.0, top: -20.0 }) == Point { x: 600.0, y: 900.0 }
}

test "places that are together are parted, and a lone one stays put" {
  (crowded, lone) = (Point { x: 0.0, y: 0.0 }, Point { x: 900.0, y: 0.0 })
  places = spread_out([crowded, crowded, lone], 100.0)
  expect places[0].distance_to(places[1]).is_near(100.0, 2.0) and places[2] == lone
}
