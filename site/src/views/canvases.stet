// Puts the studio's pictures on canvases.
import browser
import ../expedition
import ../paint/color { Picture }
import ../paint/studio { Studio }

// A subject counts as having come to rest once it has stayed the same for this many frames.
// Painting it in detail any sooner would hold up a key that's repeating, or a drag.
const frames_at_rest = 8

pub fn open_studio() -> Studio { Studio(expedition.canyon.history, expedition.canyon.terrain) }

// Gives the canvas the picture's size, and leaves it to CSS to scale that.
pub fn show_picture(canvas: HTMLCanvasElement, picture: Picture) {
  if canvas.width != picture.width { canvas.width = picture.width }
  if canvas.height != picture.height { canvas.height = picture.height }
  pen = canvas.get_context("2d") else return
  pen.put_image_data(image_of(picture), 0, 0)
}

// Paints the subject, and again whenever it changes.
pub fn keep_painted<T: Equal + Copy>(subject: readonly fn() -> T, paint: fn(T)) {
  loop {
    painted = subject()
    await paint(painted)
    await until painted != subject()
  }
}

// For a picture that's slow to paint. It's rough while the subject keeps changing, and is painted
// again in detail when that rests.
pub fn keep_painted_in_two_passes<T: Equal + Copy>(
  canvas: HTMLCanvasElement,
  subject: readonly fn() -> T,
  roughly: fn(T) -> Picture,
  in_detail: fn(T) -> Picture,
) {
  await keep_painted(subject, painted => {
    show_picture(canvas, roughly(painted))
    for _ in 0..frames_at_rest {
      if painted == subject() { _ = await Window.next_frame() }
    }

    if painted == subject() { show_picture(canvas, in_detail(painted)) }
  })
}

// Stretches the picture over the canvas's full height, between two of its columns.
pub fn stretch_picture(canvas: HTMLCanvasElement, picture: Picture, left: F64, width: F64) {
  spare = OffscreenCanvas(picture.width, picture.height)
  spare_pen = spare.get_context("2d") else return
  spare_pen.put_image_data(image_of(picture), 0, 0)
  pen = canvas.get_context("2d") else return
  pen.draw_image(spare, left, 0, width, canvas.height)
}

fn image_of(picture: Picture) -> ImageData {
  ImageData(Uint8ClampedArray(picture.bytes), picture.width)
}
