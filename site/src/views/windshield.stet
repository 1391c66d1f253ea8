// The canvas that shows the view from the air. While the camera moves it gets rough pictures, as
// large as the device can keep up with. Once it's still, those are sharpened a strip at a time.
import browser
import ../flight/camera { Camera }
import ../paint/studio { Studio }
import ../paint/vista { Strip }
import ../pilot
import ./canvases { open_studio, stretch_picture }

const strip_width = 60

pub view Windshield(camera: Camera, ...canvas) {
  live subject = (camera, pilot.view_size)
  live is_laid_out = pilot.view_size.0 > 0 and pilot.view_size.1 > 0

  fn paint(canvas: HTMLCanvasElement) {
    ResizeObserver(_ => pilot.resize_view(canvas.client_width, canvas.client_height))
      .observe(canvas)
    studio = open_studio()
    var rough_pixels = 200_000.0
    loop {
      await until @is_laid_out
      var last_frame = await Window.next_frame()
      var painted: (Camera, (Int, Int))? = none
      while painted != @subject and @is_laid_out {
        painted = @subject
        paint_roughly(canvas, studio, @subject.0, rough_pixels)
        now = await Window.next_frame()
        rough_pixels = next_budget(rough_pixels, now - last_frame)
        last_frame = now
      }

      for left in 0..pilot.view_size.0 by strip_width {
        if painted != @subject { break }
        sharpen(canvas, studio, @subject.0, left)
        _ = await Window.next_frame()
      }

      await until painted != @subject
    }
  }

  <canvas
    role="img"
    aria-label="The view from the air"
    on.mount={await paint(element)}
    ...
  ></canvas>
}

fn next_budget(pixels: F64, frame_ms: F64) -> F64 {
  change = if frame_ms > 36.0 { 0.85 } else if frame_ms > 22.0 { 1.0 } else { 1.02 }
  (pixels * change).clamp(60_000.0, 900_000.0)
}

fn canvas_scale() -> Int {
  if window.device_pixel_ratio > 1.2 { 2 } else { 1 }
}

fn paint_roughly(canvas: HTMLCanvasElement, studio: Studio, camera: Camera, pixels: F64) {
  (width, height) = pilot.view_size
  if canvas.width != width * canvas_scale() { canvas.width = width * canvas_scale() }
  if canvas.height != height * canvas_scale() { canvas.height = height * canvas_scale() }

  scale = (pixels / F64(width * height)).sqrt()
  columns = (F64(width) * scale).to_int_clamped(1)
  strip = Strip {
    width: columns,
    height: (F64(height) * scale).to_int_clamped(1),
    left: 0,
    columns,
  }

  stretch_picture(canvas, studio.vista(camera, strip), 0.0, F64(canvas.width))
}

// Paints four pixels for each of the page's, which smooths the edges on an ordinary screen.
fn sharpen(canvas: HTMLCanvasElement, studio: Studio, camera: Camera, left: Int) {
  (width, height) = pilot.view_size
  columns = min(strip_width, width - left)
  strip = Strip { width: width * 2, height: height * 2, left: left * 2, columns: columns * 2 }
  scale = F64(canvas.width) / F64(width)
  stretch_picture(canvas, studio.vista(camera, strip), F64(left) * scale, F64(columns) * scale)
}
