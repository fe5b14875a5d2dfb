import test_tabs { BrowserTab, css, open_blank_tab, open_tab, role, wait }
import ./helpers { enter, has_style, sky_color }

with test_tabs

fn position(tab: BrowserTab) -> (Text, Text) { (tab.value("Separation"), tab.value("Direction")) }

test "the companion is dragged to a place, and stays where it's let go" {
  tab = open_tab("/")
  tab.point_at(css("#sky"), 0.0, -20.0)
  tab.pointer_down()
  tab.point_at(css("#sky"), -50.0, 0.0)
  tab.pointer_up()
  tab.point_at(css("#sky"), 30.0, 30.0)

  // Half of the field is 12 λ/D, each of which is 0.567 arcseconds at 200 mm. East is to the left.
  expect position(tab) == ("6.81", "90")
  expect (tab.attribute(css("#sky .companion"), "cx")?.to_float() else 0.0).is_near(-50.0, 0.1)
}

test "the arrow keys move the companion round the star and away from it" {
  tab = open_tab("/")
  tab.focus(css("#sky"))
  for key in ["left", "shift+left", "up"] { tab.press(key) }

  expect position(tab) == ("6.14", "71")
  tab.press("shift+down")
  expect position(tab) == ("4.72", "71")
}

test "a typed separation isn't changed by going round the star, or shortened by going outward" {
  tab = open_tab("/")
  (separation, key, direction) = each(
    ("13.4", "left", "61"),
    ("6.125", "right", "59"),
    ("50", "left", "61"),
    ("13.4", "up", "60"),
  )
  enter(tab, "Separation", separation)
  tab.press_in(css("#sky"), key)
  expect position(tab) == (separation, direction)
}

test "a typed companion shines in the picture where its ring is" {
  tab = open_tab("/")
  tab.click("No mask")
  enter(tab, "Separation", "10.21")
  enter(tab, "Direction", "200")
  enter(tab, "Fainter by", "5")

  // It's 18 λ/D out, of 24, and a hundredth of the peak is four fifths of the way to white.
  expect sky_color(tab, 0.75, 200).r is 195..=204
  expect sky_color(tab, 0.75, 20).r < 60
}

test "the field widens for a far companion, and the ruler follows" {
  tab = open_tab("/")
  expect tab.texts(css("text.ruler")) == ["2\u{2033}"]
    and tab.attribute(css("#ruler"), "d") == "M98 96h-14.7"
  enter(tab, "Separation", "20")
  expect tab.attribute("Wide", "aria-pressed") == "true"
  expect tab.texts(css("text.ruler")) == ["5\u{2033}"]
    and tab.attribute(css("#ruler"), "d") == "M98 96h-20.0"
}

test "an input's tip shows when it's reached by the keyboard" {
  tab = open_tab("/")
  tab.press_in("Separation", "tab")
  wait(1s)
  expect tab.texts(role(:tooltip)) == ["The position angle, from north through east"]
}

test "an entry that makes no sense is turned down, with the reason" {
  tab = open_tab("/")
  before = tab.attribute(css("#sky .companion"), "cx")
  (label, entry, was, reason) = each(
    ("Telescope", "49", "200", "Enter a diameter from 50 to 600 mm."),
    ("Separation", "0", "6", "Enter a separation from 0.1 to 99 arcseconds."),
    ("Direction", "400", "60", "Enter a direction from 0 to 360 degrees."),
    ("Fainter by", "-3", "10", "Enter from 1 to 16 magnitudes."),
    ("Secondary", "51", "0", "Enter a secondary from 0 to 50% of the diameter."),
    ("Secondary", "abc", "0", "Enter a secondary from 0 to 50% of the diameter."),
    ("Struts", "-1", "0", "Enter from 0 to 4 struts."),
    ("Strut thickness", "0.1", "1", "Enter a thickness from 0.2 to 5 mm."),
    ("Strut direction", "400", "0", "Enter a direction from 0 to 360 degrees."),
  )
  enter(tab, label, entry)
  expect tab.is_visible(reason)
  expect tab.value(label) == was and tab.attribute(css("#sky .companion"), "cx") == before
}

test "a comma is a decimal point, and a separation that isn't a number is told the range" {
  tab = open_tab("/")
  enter(tab, "Separation", "6,5")
  expect tab.value("Separation") == "6.5"
  expect tab.texts(css(".recommendation p"))
    == ["The least glare is at 144°. The companion would be 19× the glare."]
  for entry in ["abc", ""] {
    enter(tab, "Separation", entry)
    expect tab.is_visible("Enter a separation from 0.1 to 99 arcseconds.")
    expect tab.value("Separation") == "6.5"
    tab.click("Dismiss")
  }

  enter(tab, "Telescope", "abc")
  expect tab.is_visible("Enter a diameter from 50 to 600 mm.")
}

// The number inputs. `typed` is in range, and the input then shows it as `shown`.
data NumberInput { label: Text, typed: Text, shown: Text, too_large: Text }

const number_inputs = [
  NumberInput { label: "Separation", typed: "7.125", shown: "7.125", too_large: "99.5" },
  NumberInput { label: "Direction", typed: "-20.4", shown: "340", too_large: "400" },
  NumberInput { label: "Fainter by", typed: "8.50", shown: "8.5", too_large: "16.5" },
  NumberInput { label: "Telescope", typed: "152.4", shown: "152", too_large: "1000" },
  NumberInput { label: "Secondary", typed: "24.6", shown: "25", too_large: "51" },
  NumberInput { label: "Struts", typed: "3.0", shown: "3", too_large: "5" },
  NumberInput { label: "Strut thickness", typed: "0.5", shown: "0.5", too_large: "5.1" },
  NumberInput { label: "Strut direction", typed: "-20.4", shown: "340", too_large: "400" },
]

test "every number input reads a point or a comma alike, in any language" {
  set_time_limit(120s)
  tab = open_blank_tab()
  tab.set_language(each("en-US", "de-DE"))
  tab.visit("/")
  expect tab.count(css(".inputs input")) == number_inputs.size
  mark = each(".", ",")
  for input in number_inputs {
    // The second entry changes nothing, and is still tidied.
    for _ in 0..2 {
      enter(tab, input.label, " {input.typed.replace(".", mark)} ")
      expect tab.value(input.label) == input.shown and tab.count(css(".toast")) == 0
    }
  }
}

test "every number input turns down what isn't a number just as it does one that's too large" {
  set_time_limit(120s)
  tab = open_tab("/")
  input = number_inputs[each(0..8)]
  enter(tab, input.label, input.typed)
  saved = tab.stored(:local, "setup")
  enter(tab, input.label, input.too_large)
  reason = tab.texts(css(".toast"))
  expect reason.size == 1
  for entry in ["", " ", "abc", ",", "6,5,1", "6.5,1", "60 mm", "NaN", "Infinity", "1e999"] {
    tab.click("Dismiss")
    enter(tab, input.label, entry)
    expect tab.texts(css(".toast")) == reason and not tab.screen().contains("isn't valid")
    expect tab.value(input.label) == input.shown and tab.stored(:local, "setup") == saved
  }
}

test "a longer exposure brings out faint light, and the legend grows to match" {
  tab = open_tab("/")
  tab.click("No mask")
  tab.type("Exposure", "4")
  wait(100ms)
  expect tab.texts(css("#bench .legend li")) == ["10⁻⁴", "10⁻³", "10⁻²", "10⁻¹"]
  for (position, color) in [(1, "rgb(0, 0, 0)"), (2, "rgb(85, "), (4, "rgb(255, 255, 255)")] {
    expect has_style(tab, "#bench .legend li:nth-of-type({position})", color)
  }

  expect sky_color(tab, 0.8, 0).r == 0
  tab.type("Exposure", "8")
  wait(100ms)
  expect tab.count(css("#bench .legend li")) == 8 and sky_color(tab, 0.8, 0).r > 80
}
