// The image that an opening forms of a star, in light of one color.
//
// Angles are in units of λ/D, the wavelength over the telescope's diameter. Brightness is a share
// of the peak that the telescope would give with no mask, so it means the same for every mask.
import math
import ./fourier { Spectrum, padding, spectrum_size }
import ./mask { Line, Mask, open_area, side }
import ./point { Point }

// The image is this many samples square, with `padding` of them to each λ/D.
pub const size = spectrum_size
pub const middle = size / 2

// How far the image goes from the star, up, down and to each side.
pub const reach: F64 = F64(middle / padding - 1)

// The image's total light is within this share of what the opening lets through.
const tolerance = 1e-9

// Any star image is the same after a half turn, so `samples` has only the right half. It goes
// column by column from the star outward, each from the top down. A sample of 1 holds `unit` of the
// light, and `beyond` is the light that falls past their edge.
pub type StarImage { samples: List<F64>, unit: F64, beyond: F64 }

// The image through a telescope that has no secondary and no struts.
pub fn StarImage.of(mask: Mask) -> StarImage {
  claim (result.total_light() - mask.light()).abs() <= tolerance * mask.light()

  StarImage.holding(mask.light(), diffract(mask), F64(open_area) / F64(size * size), 0.0)
}

pub fn StarImage.holding(light: F64, take samples: List<F64>, unit: F64, beyond: F64) -> StarImage {
  claim (result.total_light() - light).abs() <= tolerance * light

  image = StarImage { samples, unit, beyond }

  // By Parseval's theorem, only a fault in the transform could fail this check.
  if not ((image.total_light() - light).abs() <= tolerance * light) {
    panic("the star image doesn't hold the light that the opening lets through")
  }

  image
}

// The square of the opening's two-dimensional Fourier transform.
fn diffract(mask: Mask) -> List<F64> {
  (rows_re, rows_im) =
    transform_rows(F64(open_area), (column, row) => mask.at(column, row).amplitude())
  var spectrum = Spectrum(), samples = List.filled((middle + 1) * size, 0.0)
  for column in 0..=middle {
    start = column * side
    spectrum.transform(rows_re[start..start + side], rows_im[start..start + side])
    for row in 0..size {
      entry = (row + middle) % size
      (re, im) = (spectrum.re[entry], spectrum.im[entry])
      samples[column * size + row] = re * re + im * im
    }
  }

  samples
}

// Transforms each row, and lays the results out column by column for the second pass. They're
// shares of `peak`.
pub fn transform_rows(peak: F64, amplitude_at: fn(Line, Line) -> F64) -> (List<F64>, List<F64>) {
  var re = List.filled((middle + 1) * side, 0.0), im = List.filled((middle + 1) * side, 0.0)
  var spectrum = Spectrum()
  zeros = List.filled(side, 0.0)
  for row in 0..side {
    amplitudes = List.filled_by(side, column => amplitude_at(column, row))
    spectrum.transform(amplitudes, zeros)
    for column in 0..=middle {
      re[column * side + row] = spectrum.re[column] / peak
      im[column * side + row] = spectrum.im[column] / peak
    }
  }

  (re, im)
}

// All of the light in the image, as a share of what the telescope would gather with no mask.
pub fn StarImage.total_light(self) -> F64 {
  var total = 0.0
  for column in 0..=middle {
    total += twins(column) * math.sum(@samples[column * size..(column + 1) * size])
  }

  total * @unit + @beyond
}

// Each column stands for its twin on the left too, except the two that are their own twins.
pub fn twins(column: Int) -> F64 {
  if column == 0 or column == middle { 1.0 } else { 2.0 }
}

// Counts columns and rows from the star.
fn StarImage.sample(self, column: Int, row: Int) -> F64 {
  @samples[column.abs() * size + middle + (if column < 0 { -row } else { row })]
}

// Splits an angle into the sample before it, and how far it is toward the next.
fn locate(angle: F64) -> (Int, F64) {
  require angle.abs() <= reach

  position = angle * F64(padding)
  (position.floor().to_int_clamped(-middle, middle), position - position.floor())
}

// The brightness at an offset from the star. It's fitted to the sixteen nearest samples, since
// straight lines between them would fill in the dark rings.
pub fn StarImage.at(self, offset: Point) -> F64 {
  (column, across) = locate(offset.x)
  (row, down) = locate(offset.y)
  max(0.0, cubic(across, right => cubic(down, below => @sample(column + right, row + below))))
}

// The cubic through the values at -1, 0, 1 and 2, at `t` between the middle two.
pub fn cubic(t: F64, value: fn(Int) -> F64) -> F64 {
  outer = (t - 1.0) * t * ((t + 1.0) * value(2) - (t - 2.0) * value(-1)) / 6.0
  inner = (t + 1.0) * (t - 2.0) * ((t - 1.0) * value(0) - t * value(1)) / 2.0
  outer + inner
}

// A quicker blend of four samples, which is close enough for a picture. It's dark past the edge.
pub fn StarImage.roughly_at(self, offset: Point) -> F64 {
  if not (offset.x.abs() <= reach and offset.y.abs() <= reach) { return 0.0 }
  (column, across) = locate(offset.x)
  (row, down) = locate(offset.y)
  linear(across, right => linear(down, below => @sample(column + right, row + below)))
}

fn linear(t: F64, value: fn(Int) -> F64) -> F64 { (1.0 - t) * value(0) + t * value(1) }
