// A fast Fourier transform of a short signal that's padded with zeros.
import math { tau }

pub const signal_size = 128

// The padding makes the spectrum this many times finer than the signal needs.
pub const padding = 8
pub const spectrum_size = signal_size * padding

const cosines =
  List.filled_by(spectrum_size / 2, step => (tau * F64(step) / F64(spectrum_size)).cos())

const sines =
  List.filled_by(spectrum_size / 2, step => (tau * F64(step) / F64(spectrum_size)).sin())

const bit_reversed = List.filled_by(signal_size, index => reverse_bits(index))

fn reverse_bits(index: Int) -> Int {
  var reversed = 0, rest = index, place = signal_size / 2
  while place > 0 {
    reversed += rest % 2 * place
    rest /= 2
    place /= 2
  }

  reversed
}

// Room for one transform, which is used again for the next.
pub type Spectrum { pub readonly re: List<F64>, pub readonly im: List<F64> }
  where re.size == spectrum_size and im.size == spectrum_size

pub fn Spectrum.new() -> Spectrum {
  Spectrum { re: List.filled(spectrum_size, 0.0), im: List.filled(spectrum_size, 0.0) }
}

// Sets each entry k to the sum of signal[n] * exp(-2πi k n / spectrum_size).
pub fn Spectrum.transform(edit self, signal_re: [F64], signal_im: [F64]) {
  require signal_re.size == signal_size and signal_im.size == signal_size

  // The first rounds would only combine each sample with zeros, which comes to copying it.
  for at in 0..spectrum_size {
    source = bit_reversed[at / padding]
    @re[at] = signal_re[source]
    @im[at] = signal_im[source]
  }

  var half = padding
  while half < spectrum_size {
    @combine(half)
    half *= 2
  }
}

// Joins each pair of neighboring spectra, of `half` entries each, into one that's twice as long.
fn Spectrum.combine(edit self, half: Int) {
  stride = spectrum_size / (2 * half)
  for offset in 0..half {
    (cos, sin) = (cosines[offset * stride], sines[offset * stride])
    for pair in 0..stride {
      even = 2 * half * pair + offset
      odd = even + half
      turned_re = @re[odd] * cos + @im[odd] * sin
      turned_im = @im[odd] * cos - @re[odd] * sin
      @re[odd] = @re[even] - turned_re
      @im[odd] = @im[even] - turned_im
      @re[even] += turned_re
      @im[even] += turned_im
    }
  }
}
