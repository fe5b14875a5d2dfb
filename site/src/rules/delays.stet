// Adds up the waves from many small sources, in every color at once.
//
// Toward one point of the sky, all that matters about a source is how far its wave is delayed. So
// the sources are first gathered into bins by their delays, and each color then sums just the bins.
import math { pi }
import ./mask { side }
import ./point { Point }
import ./sky { Color }
import ./wave { Wave }

// Each 5 nm of white light, by how much smaller its image is than a green one. Even at the farthest
// place, that's two bands to each ring.
pub const bands = List.filled_by(42, band => Color.green.nanometers / (447.5 + 5.0 * F64(band)))

// A source's `center` is in cells from the card's middle. It's taken to be a square, whose `area`
// is no more than a quarter of a cell.
pub data Source { amplitude: F64, center: Point, area: F64 = 0.0 }

// Bins to each cycle of green light.
const bins_in_cycle = 12.0

// The bins go this far to each side of no delay, which is enough for a source that's on the rim.
fn bins_needed(distance: F64) -> Int {
  (65.0 * distance / F64(side) * bins_in_cycle).ceil().to_int_clamped() + 3
}

// The wave from each bin, band by band.
pub type Delays { middle_bin: Int, re: List<F64>, im: List<F64> }

// These serve as far as `distance` λ/D from the star.
pub fn Delays.new(distance: F64) -> Delays {
  // The spare bin allows for an offset that's rounded outward.
  middle_bin = bins_needed(distance) + 1
  var re = List<F64>(), im = List<F64>()
  for shrink in bands {
    // Sharing a source among three bins weakens its wave by this factor, which is made up here.
    half_step = pi * shrink / bins_in_cycle
    weakening = (half_step.sin() / half_step).powi(3)
    for bin in -middle_bin..=middle_bin {
      wave = Wave.delayed_by(F64(bin) * shrink / bins_in_cycle)
      re.push(wave.re / weakening)
      im.push(wave.im / weakening)
    }
  }

  Delays { middle_bin, re, im }
}

// The sum of the sources' waves in each band, at an offset from the star.
pub fn Delays.waves(self, sources: [Source], offset: Point) -> List<Wave> {
  if sources.is_empty() { return List.filled(bands.size, Wave {}) }
  reach = bins_needed(offset.length())
  bins = binned(sources, offset.times(bins_in_cycle / F64(side)), reach)
  List.filled_by(bands.size, band => {
    start = band * (2 * @middle_bin + 1) + @middle_bin - reach
    end = start + bins.size
    Wave { re: math.dot(bins, @re[start..end]), im: math.dot(bins, @im[start..end]) }
  })
}

// The sum of some sources' amplitudes, and of those times how far past a bin's start each one is,
// and times the square of that.
data Moments { total: F64 = 0.0, first: F64 = 0.0, second: F64 = 0.0 }

fn Moments.add(edit self, amplitude: F64, past: F64) {
  @total += amplitude
  @first += amplitude * past
  @second += amplitude * past * past
}

// Shares the sources among three bins. A smooth spread, by a quadratic B-spline, keeps the bins
// from acting as a grating.
fn Moments.spread(self) -> [F64; 3] {
  (before, after) = ((@total - 2.0 * @first + @second) / 2.0, @second / 2.0)
  [before, @total - before - after, after]
}

// The amplitude in each bin, where a step of one cell delays a wave by `per_cell` bins.
fn binned(sources: [Source], per_cell: Point, reach: Int) -> List<F64> {
  // Adding each source to just one bin, and spreading it afterward, is much quicker.
  var gathered = List.filled(2 * reach + 1, (Moments {}, Moments {}))
  start = F64(reach) + 0.5
  for source in sources {
    position = source.center.dot(per_cell) + start
    edit sums = gathered[position.to_int() else panic("a source is on the card")]
    sums.0.add(source.amplitude, position - position.floor())
    sums.1.add(source.amplitude * source.area, position - position.floor())
  }

  // A square's own delays vary too. Passing this share to each side makes them vary as much.
  blur = per_cell.dot(per_cell) / 24.0
  var bins = List.filled(gathered.size, 0.0)
  for bin in 2..gathered.size - 2 {
    (amplitudes, by_area) = (gathered[bin].0.spread(), gathered[bin].1.spread())
    for step in 0..3 {
      passed = blur * by_area[step]
      bins[bin + step - 2] += passed
      bins[bin + step - 1] += amplitudes[step] - 2.0 * passed
      bins[bin + step] += passed
    }
  }

  bins
}

test "the binned waves are the sum of the sources' own" (
  places: List<(i8, i8)>,
  tenths: u16,
  bearing: u16,
) {
  sources = places.map(((out, round)) => Source {
    amplitude: F64(round % 3),
    center: Point.polar(F64(out) * 64.8 / 128.0, 7 * Int(round)),
  })

  distance = F64(tenths % 970) / 10.0
  offset = Point.polar(distance, bearing)
  for band, found in Delays(distance).waves(sources, offset) {
    var wanted = Wave {}
    for source in sources {
      wave = Wave.delayed_by(source.center.dot(offset) * bands[band] / 128.0)
      wanted = wanted.plus(wave.times(Wave { re: source.amplitude }))
    }

    expect found.minus(wanted).light().sqrt() <= 0.003 * sources.sum(it => it.amplitude.abs())
  }
}

test "a square's wave is weaker than a point's, by as much as its own waves cancel" {
  offset = Point.polar(40.0, each(0, 20, 45))
  for band, found in Delays(40.0)
      .waves([Source { amplitude: 1.0, center: Point {}, area: 0.25 }], offset) {
    [across, down] = [offset.x, offset.y].map(it => max(1e-9, pi * it.abs() * bands[band] / 256.0))
      else panic("there are two")
    expect found.re.is_near(across.sin() / across * down.sin() / down, 0.005)
  }
}
