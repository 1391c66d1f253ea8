// How colors look to players, for tests to judge them by.
import colors
import ../space { Point, mix }
import ./color { Color }

// All but the first lack one kind of cone.
pub type Vision = ordinary | no_red | no_green | no_blue

// What each does to linear red, green and blue, by Machado and others (2009) at full strength.
fn Vision.matrix(self) -> List<(F64, F64, F64)> {
  match self {
    :ordinary => [(1.0, 0.0, 0.0), (0.0, 1.0, 0.0), (0.0, 0.0, 1.0)]
    :no_red => [
      (0.152286, 1.052583, -0.204868),
      (0.114503, 0.786281, 0.099216),
      (-0.003882, -0.048116, 1.051998),
    ]
    :no_green => [
      (0.367322, 0.860646, -0.227968),
      (0.280085, 0.672501, 0.047413),
      (-0.011820, 0.042940, 0.968881),
    ]
    :no_blue => [
      (1.255528, -0.076749, -0.178779),
      (-0.078411, 0.930809, 0.147602),
      (0.004733, 0.691367, 0.303900),
    ]
  }
}

// A screen also reflects the room, which washes out dark colors most. WCAG allows this much for it.
const glare = 0.05

// In Oklab, distance is how different two colors look. This much can just be noticed.
pub const noticeable = 0.02
pub const plain = 2.5 * noticeable

// The color's place in Oklab, where x is its lightness.
pub fn as_seen(color: Color, vision: Vision) -> Point {
  light =
    [color.red, color.green, color.blue].map(part => colors.srgb_to_linear(min(part / 255.0, 1.0)))
  bytes = vision.matrix().map(((red, green, blue)) => {
    sensed = (red * light[0] + green * light[1] + blue * light[2]).clamp(0.0, 1.0)
    u8((colors.linear_to_srgb(mix(glare, 1.0, sensed)) * 255.0).to_int_clamped(0, 255))
  })

  (x, y, z) = colors.rgb(bytes[0], bytes[1], bytes[2]).to_oklab()
  Point { x, y, z }
}

// How far a place in Oklab is from gray.
pub fn chroma(seen: Point) -> F64 { Point { ..seen, x: 0.0 }.length() }

pub fn average(samples: [Color]) -> Color {
  var mean = samples[0]
  for index, sample in samples { mean = mean.toward(sample, 1.0 / F64(index + 1)) }
  mean
}

// Gray is gray to everyone, and red and green are much closer without either kind of cone.
test "each kind of vision loses just color" {
  vision = each(Vision.no_red, :no_green)
  gray = Color { red: 128.0, green: 128.0, blue: 128.0 }
  (red, green) =
    (Color { red: 180.0, green: 100.0, blue: 60.0 }, Color { red: 100.0, green: 125.0, blue: 60.0 })
  expect as_seen(gray, vision).distance_to(as_seen(gray, :ordinary)) < 0.005
  expect as_seen(red, :ordinary).distance_to(as_seen(green, :ordinary)) > 2.0 * plain
  expect as_seen(red, vision).distance_to(as_seen(green, vision)) < plain
}
