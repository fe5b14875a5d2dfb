// Inputs that take a number, and turn down one that's out of range.
import widgets/toasts
import ../rules/entry { read_number }
import ../rules/sky { Bearing }

pub view InputRow(children: view(), ...div) {<div class="inputs" ...>children()</div>}

// `accept` gives none for a number that's out of range. Then, or if an entry isn't a number, she's
// told the `range`, and the input goes back to `number`. It holds text, since Stet would keep the
// handler from hearing of what it can't read.
pub view NumberInput<T: Copy + Owned>(
  label: Str,
  unit: Str,
  tip: Str,
  number: F64,
  range: Str,
  accept: fn(F64) -> T?,
  on.enter: T,
) {
  fn accepted(entry: Str) -> T? { accept(try read_number(entry)) }

  <label data-tip={tip}>
    {label}
    <span class="input">
      <input
        aria-label={label}
        data-tip={tip}
        inputmode="decimal"
        value="{number}"
        on.change={on.enter(accepted(value) else return toasts.show(range, kind: :warning))}
      />
      {unit}
    </span>
  </label>
}

// The nearest whole number, or none if that's too large to hold.
pub fn rounded(number: F64) -> Int? { number.round().to_int() }

// A direction on the sky. A negative one is counted the other way from north.
pub view BearingInput(label: Str, tip: Str, bearing: Bearing, on.enter: Bearing) {
  <NumberInput
    label={label}
    unit="°"
    tip={tip}
    number={F64(bearing)}
    range="Enter a direction from 0 to 360 degrees."
    accept={it => as_bearing(it)}
    on.enter={on.enter(value)}
  />
}

fn as_bearing(number: F64) -> Bearing? { (try number.round().to_int(-360, 360)).floor_mod(360) }
