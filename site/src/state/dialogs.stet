// Which dialog is open.
import ./bench

pub type Dialog = template | help

pub var shown: Dialog? = none

pub fn open(dialog: Dialog) {
  bench.end_stroke()
  @shown = dialog
}

pub fn close() { @shown = none }
