// A wave of light, as a complex amplitude. One from the middle of the opening has no phase.
import math { tau }

pub data Wave { re: F64 = 0.0, im: F64 = 0.0 }

pub fn Wave.delayed_by(cycles: F64) -> Wave {
  Wave { re: (tau * cycles).cos(), im: -(tau * cycles).sin() }
}

pub fn Wave.plus(self, other: Wave) -> Wave { Wave { re: @re + other.re, im: @im + other.im } }

pub fn Wave.minus(self, other: Wave) -> Wave { Wave { re: @re - other.re, im: @im - other.im } }

pub fn Wave.times(self, other: Wave) -> Wave {
  Wave { re: @re * other.re - @im * other.im, im: @re * other.im + @im * other.re }
}

pub fn Wave.light(self) -> F64 { @re * @re + @im * @im }
