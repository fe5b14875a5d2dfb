// Reading a number that a person has typed.
import unicode

// A phone's number pad may have a comma and no point, or the digits and marks of another script.
pub fn read_number(entry: Str) -> F64? {
  var plain = ""
  for char in entry.chars {
    match char {
      ',' | '٫' | '．' => plain.push('.')
      '−' => plain.push('-')

      // Right-to-left keyboards put marks of direction round a number.
      '\u{61c}' | '\u{200e}' | '\u{200f}' => {}
      else => if unicode.digit_value(char) is some(digit) {
        plain.add("{digit}")
      } else {
        plain.push_char(char)
      }
    }
  }

  unicode.trim(plain).to_float()
}

test "the digits and marks of any script are read" {
  for entry in ["7,5", " 7.5\u{a0}", "\u{200f}٧٫٥", "७.५", "７．５"] {
    expect read_number(entry) == 7.5
  }

  expect read_number(",5") == 0.5 and read_number("−20") == -20.0
}

test "a comma is never taken to separate thousands" {
  expect read_number("1,000") == 1.0 and read_number("1,000.5") is none
}

test "any number reads the same with a comma as with a point" (whole: i16, fraction: u16) {
  wanted = "{whole}.{fraction}".to_float()
  expect wanted is not none and read_number("{whole}{each(".", ",")}{fraction}") == wanted
}
