import ../space { mix }

// Red, green and blue run from 0 to 255, and are clipped to that when they're put in a picture.
pub data Color { red: F64, green: F64, blue: F64 }

pub fn hex(code: Int) -> Color {
  Color { red: F64((code >> 16) & 255), green: F64((code >> 8) & 255), blue: F64(code & 255) }
}

pub fn Color.times(self, brightness: F64) -> Color {
  Color { red: @red * brightness, green: @green * brightness, blue: @blue * brightness }
}

pub fn Color.toward(self, other: Color, share: F64) -> Color {
  Color {
    red: mix(@red, other.red, share),
    green: mix(@green, other.green, share),
    blue: mix(@blue, other.blue, share),
  }
}

// Four bytes for each pixel, row by row, as a canvas wants them. It starts out transparent.
pub data Picture { width: Int, height: Int, bytes: List<u8> }

pub fn Picture.new(width: Int, height: Int) -> Picture {
  Picture { width, height, bytes: List.filled(width * height * 4, u8(0)) }
}

pub fn Picture.put(edit self, x: Int, y: Int, color: Color) {
  at = (y * @width + x) * 4
  @bytes[at] = u8(color.red.to_int_clamped(0, 255))
  @bytes[at + 1] = u8(color.green.to_int_clamped(0, 255))
  @bytes[at + 2] = u8(color.blue.to_int_clamped(0, 255))
  @bytes[at + 3] = 255
}
