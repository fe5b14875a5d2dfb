// For the pictures: the image that an opening forms of a star, in light of one color.
//
// Angles are in units of λ/D, the wavelength over the telescope's diameter. Brightness is a share
// of the peak that the telescope would give with no mask, so it means the same for every mask.
import math
import ./fourier { padding }
import ./mask { Mask, open_area, side }
import ./point { Point }
import ./tiles { Tile, tiles_of }
import ./transform { index_of, locate, middle, size, transform_columns, transform_rows, twins }
import ./wave { Wave }

// How far the image goes from the star, up, down and to each side.
const reach: F64 = F64(middle / padding - 1)

// The image's total light is within this share of what the opening lets through.
const tolerance = 1e-9

// `samples` has the light at each of the transform's. A sample of 1 holds `unit` of the light, and
// `beyond` is the light that falls past their edge.
pub type StarImage { samples: List<F64>, unit: F64, beyond: F64 }

// The image through a plain telescope.
pub fn StarImage.of(mask: Mask) -> StarImage {
  claim (result.total_light() - mask.light()).abs() <= tolerance * mask.light()

  StarImage.holding(mask.light(), diffract_cells(mask), F64(open_area) / F64(size * size), 0.0)
}

pub fn StarImage.holding(light: F64, take samples: List<F64>, unit: F64, beyond: F64) -> StarImage {
  claim (result.total_light() - light).abs() <= tolerance * light

  image = StarImage { samples, unit, beyond }

  // By Parseval's theorem, only a fault in the transform could fail this check.
  if not ((image.total_light() - light).abs() <= tolerance * light) {
    panic("the star image doesn't hold the light that the opening lets through")
  }

  image
}

// The light at each sample, with each cell as a point.
fn diffract_cells(mask: Mask) -> List<F64> {
  grid = transform_rows(F64(open_area), (column, row) => mask.at(column, row).amplitude())
  transform_columns([grid], 0.0, sample => sample.wave(0).light())
}

// A transform of tiles goes twice as far from the star as one of cells. `samples` has as many as an
// image does, and `outer_light` is the sum of the light in the rest.
pub data TileLight { samples: List<F64>, outer_light: F64 }

// The light at each sample, with each tile as a point, as a share of that from `peak` clear cells.
pub fn diffract_tiles(peak: F64, amplitude_of: fn(Tile) -> F64) -> TileLight {
  // The tiles in one corner of each cell make a grid like the cells' own, so there are four grids.
  grids = List.filled_by(4, corner => transform_rows(4.0 * peak, (column, row) => {
    amplitude_of(tiles_of(row * side + column)[corner])
  }))

  // A grid counts its phases from its first tile, which is this many cells from the middle.
  [first, second] = [-63.75, -63.25].map(cells => {
    List.filled_by(size + 1, at => Wave.delayed_by(cells * F64(at - middle) / F64(size)))
  }) else panic("there are two")

  var outer_light = 0.0
  samples = transform_columns(grids, 0.0, sample => {
    (left, right) = (first[middle + sample.column], second[middle + sample.column])
    (upper, lower) = (first[middle + sample.row], second[middle + sample.row])
    top_left = sample.wave(0).times(left).times(upper)
    top_right = sample.wave(1).times(right).times(upper)
    bottom_left = sample.wave(2).times(left).times(lower)
    bottom_right = sample.wave(3).times(right).times(lower)
    (top, bottom) = (top_left.plus(top_right), bottom_left.plus(bottom_right))

    // A whole image farther across or down, every other tile's wave is reversed.
    (top_across, bottom_across) = (top_left.minus(top_right), bottom_left.minus(bottom_right))
    outer_light += twins(sample.column) * (
      top.minus(bottom).light() + top_across.plus(bottom_across).light()
        + top_across.minus(bottom_across).light()
    )

    top.plus(bottom).light()
  })

  TileLight { samples, outer_light }
}

// All of the light in the image, as a share of what the telescope would gather with no mask.
pub fn StarImage.total_light(self) -> F64 {
  var total = 0.0
  for column in 0..=middle {
    top = index_of(column, -middle)
    total += twins(column) * math.sum(@samples[top..top + size])
  }

  total * @unit + @beyond
}

// The brightness at an offset from the star. It's a blend of four samples, which is close enough
// for a picture, and it's dark past the edge.
pub fn StarImage.brightness_at(self, offset: Point) -> F64 {
  if not (offset.x.abs() <= reach and offset.y.abs() <= reach) { return 0.0 }
  (column, across) = locate(offset.x)
  (row, down) = locate(offset.y)
  linear(across, right => linear(down, below => @sample(column + right, row + below)))
}

fn linear(t: F64, value: fn(Int) -> F64) -> F64 { (1.0 - t) * value(0) + t * value(1) }

fn StarImage.sample(self, column: Int, row: Int) -> F64 {
  @samples[index_of(column.abs(), if column < 0 { -row } else { row })]
}
