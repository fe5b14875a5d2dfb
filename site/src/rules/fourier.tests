test "the fast transform agrees with the definition" (samples: List<(i8, i8)>, entry: u16) {
  set = [(i8(1), i8(-2))] + samples
  signal_re = List.filled_by(signal_size, n => F64(set[n * n % set.size].0))
  signal_im = List.filled_by(signal_size, n => F64(set[n % set.size].1))
  var spectrum = Spectrum()
  spectrum.transform(signal_re, signal_im)

  k = Int(entry) % spectrum_size
  var re = 0.0, im = 0.0
  for n in 0..signal_size {
    phase = -tau * F64(k * n) / F64(spectrum_size)
    re += signal_re[n] * phase.cos() - signal_im[n] * phase.sin()
    im += signal_re[n] * phase.sin() + signal_im[n] * phase.cos()
  }

  expect spectrum.re[k].is_near(re, 1e-8) and spectrum.im[k].is_near(im, 1e-8)
}
