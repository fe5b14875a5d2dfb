import browser

// A picture from the darkroom, which has four bytes for each pixel.
pub view Photo(pixels: List<u8>, width: Int, label: Str) {
  var canvas: HTMLCanvasElement? = none

  task paint {
    restart on @canvas, pixels

    pen = @canvas?.get_context("2d") else return
    pen.put_image_data(ImageData(Uint8ClampedArray(pixels), width, width), 0, 0)
  }

  <canvas
    class="photo"
    width={width}
    height={width}
    role="img"
    aria-label={label}
    on.mount={@canvas = element}
  ></canvas>
}
