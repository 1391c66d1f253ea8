// Puts the studio's pictures on canvases.
import browser
import ../expedition
import ../paint/color { Picture }
import ../paint/studio { Studio }

pub fn open_studio() -> Studio { Studio(expedition.canyon.history, expedition.canyon.terrain) }

// Gives the canvas the picture's size, and leaves it to CSS to scale that.
pub fn show_picture(canvas: HTMLCanvasElement, picture: Picture) {
  if canvas.width != picture.width { canvas.width = picture.width }
  if canvas.height != picture.height { canvas.height = picture.height }
  pen = canvas.get_context("2d") else return
  pen.put_image_data(image_of(picture), 0, 0)
}

// Stretches the picture over the canvas's full height, between two of its columns.
pub fn stretch_picture(canvas: HTMLCanvasElement, picture: Picture, left: F64, width: F64) {
  spare = OffscreenCanvas(picture.width, picture.height)
  spare_pen = spare.get_context("2d") else return
  spare_pen.put_image_data(image_of(picture), 0, 0)
  pen = canvas.get_context("2d") else return
  pen.draw_image(spare, left, 0, width, canvas.height)
}

fn image_of(picture: Picture) -> ImageData {
  ImageData(Uint8ClampedArray(picture.bytes), picture.width)
}
