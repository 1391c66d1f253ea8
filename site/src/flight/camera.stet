// Where the geologist is and which way she's looking, and how that maps the world onto a picture.
import math { pi }
import ../land/rivers { Rivers }
import ../space { Point, along }

// `tilt` is the slope of the line of sight. Tilting slides the picture and doesn't turn it, so that
// upright things stay upright, and each column of pixels lies along one bearing.
pub data Camera { eye: Point, heading: F64, tilt: F64 = 0.0, zoom: F64 = 1.0 }

// Where a flight begins: just above the rim, looking up the main river.
pub fn overlook(rivers: Rivers) -> Camera {
  (here, ahead) = (rivers.bends[12].place, rivers.bends[20].place)
  Camera { eye: here.at_height(400.0), heading: ahead.minus(here).bearing(), tilt: -0.27 }
}

pub data Pixel { x: F64, y: F64 }

// A camera, set up for a picture of some size.
pub type Lens {
  pub readonly eye: Point,
  pub readonly focal_length: F64,
  pub readonly horizon: F64,
  pub readonly width: F64,
  pub readonly height: F64,
  forward: Point,
  right: Point,
}

pub fn Camera.lens(self, width: F64, height: F64) -> Lens {
  focal_length = @zoom * min(width * 0.8, height * 0.82)
  Lens {
    eye: @eye,
    focal_length,
    horizon: height / 2.0 + @tilt * focal_length,
    width,
    height,
    forward: along(@heading),
    right: along(@heading + pi / 2.0),
  }
}

// The step from the eye, through a pixel, that goes one meter deeper into the picture.
pub fn Lens.ray(self, pixel: Pixel) -> Point {
  level = @forward.plus(@right.times((pixel.x - @width / 2.0) / @focal_length))
  level.at_height((@horizon - pixel.y) / @focal_length)
}

// Where a point falls in the picture's plane, or none if it's behind the camera.
pub fn Lens.project(self, point: Point) -> Pixel? {
  offset = point.minus(@eye)
  depth = offset.dot(@forward)
  if depth < 1.0 { return none }
  scale = @focal_length / depth
  Pixel { x: @width / 2.0 + offset.dot(@right) * scale, y: @horizon - offset.z * scale }
}

pub fn Lens.frames(self, pixel: Pixel) -> Bool {
  0.0 <= pixel.x <= @width and 0.0 <= pixel.y <= @height
}

// Whether a point falls within the picture, though it may be behind something.
pub fn Lens.takes_in(self, point: Point) -> Bool {
  @project(point) is some(pixel) and @frames(pixel)
}

test "facing north, east is to the right and south is out of sight" {
  lens = Camera { eye: Point { x: 0.0, y: 0.0 }, heading: 0.0 }.lens(500.0, 600.0)
  pixel = lens.project(Point { x: 10.0, y: 100.0, z: 20.0 }) else panic("it's ahead")
  expect pixel.x.is_near(290.0, 1e-6) and pixel.y.is_near(220.0, 1e-6)
  expect lens.project(Point { x: 0.0, y: -100.0 }) is none
}

test "a pixel's ray projects back to that pixel" (x: u8, y: u8, heading: i8) {
  camera = Camera { eye: Point { x: 5.0, y: 7.0, z: 90.0 }, heading: F64(heading), tilt: -0.3 }
  lens = camera.lens(300.0, 200.0)
  ray = lens.ray(Pixel { x: F64(x), y: F64(y) })
  pixel = lens.project(camera.eye.plus(ray.times(40.0))) else panic("it's ahead")
  expect pixel.x.is_near(F64(x), 1e-6) and pixel.y.is_near(F64(y), 1e-6)
}
